import ./board { Board }
import ./results { Results }
import ./transport { Transport }

view Page() {
  <div class="page">
    <header class="masthead">
      <hgroup>
        <h1>"Marble Track Builder"</h1>
        <p>"Try a run here before you screw it to the wall."</p>
      </hgroup>
    </header>
    <main class="bench">
      <div class="wall">
        <Board/>
        <Transport/>
      </div>
      <div class="panels">
        <Results/>
      </div>
    </main>
  </div>
}
