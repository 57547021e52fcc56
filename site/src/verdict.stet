// What the page says when a run is over.
import ./game
import ./report { Stars }
import ./rules/button { Gesture }
import ./rules/run { Ending, Mode }
import ./rules/stars

pub view Verdict(ending: Ending) {
  // These buttons appear where a finger may still be tapping, so they wait a moment.
  var is_settled = false

  task settle {
    await sleep(800ms)
    @is_settled = true
  }

  // Space may still be tapping too, which would scroll the trail out of view.
  <section
    class="panel verdict"
    tabindex="-1"
    autofocus
    aria-labelledby="verdict"
    on.keydown.space={if event.target_is_self { event.prevent_default() }}
  >
    <Stars earned={game.stars_earned}/>
    <h2 id="verdict">{headline(ending)}</h2>
    <p>
      <b>
        if ending == :fell and game.mode == :deep { "{game.run.kept().percent()}% kept, " }
        "{game.run.cleaning.share().percent()}% swept."
      </b>
      " "
      <span>{remark(game.mode, ending, stars.score(game.run), game.gesture)}</span>
    </p>
    <div class="row">
      <button disabled={not @is_settled} on.click={game.restart()}>"Try again"</button>
      <button class="primary" disabled={not @is_settled} on.click={game.visit_next()}>
        "Next apartment"
      </button>
    </div>
  </section>
}

table headline(ending: Ending) -> Str {
  :drained  => "The battery is flat"
  :fell     => "Those were the stairs"
  :spotless => "Spotless!"
}

table why_no_score(mode: Mode) -> Str {
  :quick => "A fall earns no stars. Rugs have tassels, and stairs don't."
  :deep  => "It never docked, so there's no score."
}

fn remark(mode: Mode, ending: Ending, score: Int?, gesture: Gesture) -> Text {
  percent = score else return why_no_score(mode)
  earned = stars.for_percent(mode, percent)
  goal = stars.goals(mode).get(earned) else return "All three stars. What a brave little vacuum!"
  verb = if ending == :fell { "Keep" } else { "Sweep" }
  if earned > 0 {
    return "That earns {earned.with_noun("star", "stars")}. {verb} {goal}% for the next."
  }

  if ending == :fell { return "Keep {goal}% for a star. A fall loses the bin." }
  "Sweep {goal}% for a star. {gesture.verb} the button at a door's rug to change rooms."
}

expect remark(:quick, :drained, 45, :hold) == "That earns 1 star. Sweep 60% for the next."
expect remark(:quick, :drained, 74, :hold) == "That earns 2 stars. Sweep 75% for the next."
expect remark(:quick, :drained, 75, :hold).starts_with("All three stars.")
expect remark(:deep, :drained, 75, :hold) == "That earns 2 stars. Sweep 90% for the next."
expect remark(:deep, :fell, 90, :hold).starts_with("All three stars.")
