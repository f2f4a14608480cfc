import widgets/toasts
import widgets/tooltips
import ./board { Board }
import ./masthead { Masthead }
import ./results { Results }
import ./transport { Transport }

view Page() {
  <div class="page">
    <Masthead/>
    <main class="bench">
      <div class="wall">
        <Board/>
        <Transport/>
      </div>
      <div class="panels">
        <Results/>
      </div>
    </main>
    <toasts.ToastList/>
    <tooltips.Tooltips/>
  </div>
}
