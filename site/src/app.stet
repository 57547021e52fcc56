// Eyes Shut, Little Vacuum: a game that's played with one button.
import ./board { Board }
import ./controls { BlindfoldButton, HoldArea }
import ./game
import ./guide { Guide, Hint }
import ./input/fingers
import ./input/keys
import ./input/mouse
import ./picture/labels { CanvasTags, Tags }
import ./report
import ./rules/records { Records }
import ./rules/stars
import ./toolbar { Modes, TapMode, Toolbar }
import ./verdict { Verdict }

with Tags = CanvasTags {}

// Whatever notes a best, it notes only a score, which an unfinished run doesn't have.
claim before Records.note(_, _, percent) {
  any stars.score returned some(score) { score == percent }
}

view Page() {
  <main
    class="game light"
    class.deep={game.mode == :deep}
    class.ready={game.phase == :ready}
    on.mount={
      fingers.listen()
      mouse.listen()
    }
    on.keydown={keys.down(event)}
    on.keyup={keys.up(event)}
  >
    <header>
      <h1>"Eyes Shut, " <em>"Little Vacuum"</em></h1>
      <Modes/>
      <TapMode/>
      <Toolbar/>
    </header>
    <div class="stage"><HoldArea><Board/></HoldArea></div>
    <aside>
      <div id="gauges" class="panel gauges">
        <report.Total/>
        <report.Battery/>
        if game.mode == :deep { <report.Bin/> }
      </div>
      <report.Rooms/>
      if game.run.ending() is some(ending) {
        <Verdict ending={ending}/>
      } else {
        <Guide/>
        <div class="prompt">
          <Hint/>
          <BlindfoldButton/>
        </div>
      }
    </aside>
  </main>
}
