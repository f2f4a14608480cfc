import widgets/toasts
import widgets/tooltips
import ./board { Board }
import ./bracket_list { BracketList, Problems }
import ./dragging
import ./guide { Guide }
import ./keys
import ./masthead { Masthead }
import ./measuring { MeasuringDialog, OurMeasurement }
import ./results { Results }
import ./settings_panel { Settings }
import ./tools { Tools }
import ./transport { Transport }

view Page() {
  <div
    class="page"
    style.min-height="{dragging.least_page_height}px"
    on.keydown={keys.press(event)}
  >
    <Masthead/>
    <main class="bench">
      <div class="column">
        <div class="wall">
          <Board/>
          <Transport/>
          <Tools/>
          <Problems/>
        </div>
        <div class="fittings"><BracketList/></div>
      </div>
      <div class="column">
        <div class="panels screen-only">
          <Settings/>
          <Results/>
          <OurMeasurement/>
        </div>
        <div class="notes"><Guide/></div>
      </div>
    </main>
    <MeasuringDialog/>
    <toasts.ToastList/>
    <tooltips.Tooltips/>
  </div>
}
