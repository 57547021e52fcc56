// What the page says when a run is over.
import ./game
import ./report { Stars }
import ./rules/run { Ending }
import ./rules/stars

pub view Verdict(ending: Ending) {
  // These buttons appear where a finger may still be tapping, so they wait a moment.
  var is_settled = false

  task settle {
    await sleep(800ms)
    @is_settled = true
  }

  // Space may still be tapping too, which would scroll the trail out of view.
  <section
    class="panel verdict"
    tabindex="-1"
    autofocus
    aria-labelledby="verdict"
    on.keydown.space={if event.target_is_self { event.prevent_default() }}
  >
    <Stars earned={game.stars_earned}/>
    <h2 id="verdict">{headline(ending)}</h2>
    <p>
      <b>"{game.run.cleaning.share().percent()}% swept."</b>
      " "
      <span>{remark(stars.score(game.run))}</span>
    </p>
    <div class="row">
      <button disabled={not @is_settled} on.click={game.restart()}>"Try again"</button>
      <button class="primary" disabled={not @is_settled} on.click={game.visit_next()}>
        "Next apartment"
      </button>
    </div>
  </section>
}

table headline(ending: Ending) -> Str {
  :drained  => "The battery is flat"
  :fell     => "Those were the stairs"
  :spotless => "Spotless!"
}

fn remark(score: Int?) -> Text {
  percent = score else return "A fall earns no stars. Rugs have tassels, and stairs don't."
  earned = stars.for_percent(:quick, percent)
  goal = stars.goals(:quick).get(earned) else return "All three stars. What a brave little vacuum!"
  if earned == 0 {
    return "Sweep {goal}% for a star. Hold the button at a door's rug to change rooms."
  }

  "That earns {earned.with_noun("star", "stars")}. Sweep {goal}% for the next."
}

expect remark(45) == "That earns 1 star. Sweep 60% for the next."
expect remark(74) == "That earns 2 stars. Sweep 75% for the next."
expect remark(75).starts_with("All three stars.")
