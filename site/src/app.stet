import widgets/toasts
import widgets/tooltips
import ./board { Board }
import ./keys
import ./masthead { Masthead }
import ./results { Results }
import ./settings_panel { Settings }
import ./tools { Tools }
import ./transport { Transport }

view Page() {
  <div class="page" on.keydown={keys.press(event)}>
    <Masthead/>
    <main class="bench">
      <div class="wall">
        <Board/>
        <Transport/>
        <Tools/>
      </div>
      <div class="panels">
        <Results/>
        <Settings/>
      </div>
    </main>
    <toasts.ToastList/>
    <tooltips.Tooltips/>
  </div>
}
