import ./board { Board }

view Page() {
  <main>
    <h1>"Marble Track Builder"</h1>
    <Board/>
  </main>
}
