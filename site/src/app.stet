import widgets/dialog
import widgets/toasts
import widgets/tooltips
import ./keyboard
import ./play
import ./views/drafting { Drafting }
import ./views/guidance { Guidance }
import ./views/masthead { Masthead }
import ./views/painting { PinnedSketch }
import ./views/spot_table { SpotTable }
import ./views/tools { Tools }
import ./views/window_scene { WindowScene }

view Page() {
  <main class="light" on.keydown={keyboard.press(event)}>
    <Masthead/>
    if play.sheet is :draft(handful) {
      <Drafting key={handful} handful={handful}/>
    } else {
      <PinnedSketch sketch={play.game.sketch}/>
      <Guidance/>
    }
    <div class="room">
      <div class="scene"><WindowScene/></div>
      <Tools/>
    </div>
    if play.sheet is not :draft(_) { <SpotTable/> }
    <dialog.ConfirmDialog/>
    <toasts.ToastList/>
    <tooltips.Tooltips/>
  </main>
}
