// Eyes Shut, Little Vacuum: a game that's played with one button.
import ./board { Board }
import ./controls { BlindfoldButton, HoldArea }
import ./game
import ./report
import ./toolbar { Toolbar }
import ./verdict { Verdict }

view Page() {
  <main
    class="game light"
    on.keydown={if event.key == " " { controls.hold_key(event) } else { toolbar.press_key(event) }}
    on.keyup={controls.release_key(event)}
  >
    <header>
      <h1>"Eyes Shut, " <em>"Little Vacuum"</em></h1>
      <Toolbar/>
    </header>
    <div class="stage"><HoldArea><Board/></HoldArea></div>
    <aside>
      <div class="panel gauges"><report.Total/><report.Battery/></div>
      <report.Rooms/>
      if game.run.ending() is some(ending) {
        <Verdict ending={ending}/>
      } else {
        <div class="prompt">
          <p role="status" class.urgent={game.is_frozen}>{@hint}</p>
          <BlindfoldButton/>
        </div>
      }
    </aside>
  </main>
}

live hint = match game.phase {
  :ready => "Press Space, or tap the apartment, to start."
  :paused => "Paused. Press Space or tap to go on."
  :rolling if game.is_frozen => "Frozen with fright! Hold to get it off the rug."
  :rolling if game.is_covered => "Eyes shut. It will roll onto anything."
  :rolling => "Eyes open. It turns back at anything dark."
  :over => ""
}
