// Eyes Shut, Little Vacuum: a game that's played with one button.
import ./board { Board }

view Page() {
  <main class="game light">
    <header>
      <h1>"Eyes Shut, " <em>"Little Vacuum"</em></h1>
    </header>
    <div class="stage"><Board/></div>
  </main>
}
