import widgets/toasts
import widgets/tooltips
import ./board { Board }
import ./bracket_list { BracketList, Problems }
import ./keys
import ./masthead { Masthead }
import ./results { Results }
import ./settings_panel { Settings }
import ./tools { Tools }
import ./transport { Transport }

view Page() {
  <div class="page" on.keydown={keys.press(event)}>
    <Masthead/>
    <main class="bench">
      <div class="wall">
        <Board/>
        <Transport/>
        <Tools/>
        <Problems/>
      </div>
      <div class="panels screen-only">
        <Settings/>
        <Results/>
      </div>
      <BracketList/>
    </main>
    <toasts.ToastList/>
    <tooltips.Tooltips/>
  </div>
}
