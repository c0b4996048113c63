import widgets/toasts
import widgets/tooltips
import ./keyboard
import ./studio/sketchbook { sketches }
import ./views/guidance { Guidance }
import ./views/masthead { Masthead }
import ./views/painting { Painting }
import ./views/spot_table { SpotTable }
import ./views/tools { Tools }
import ./views/window_scene { WindowScene }

view Page() {
  <main class="light" on.keydown={keyboard.press(event)}>
    <Masthead/>
    <figure class="sketch">
      <Painting sketch={sketches[0]} shows_spots={true}/>
      <figcaption><h2>{sketches[0].title}</h2></figcaption>
    </figure>
    <Guidance/>
    <div class="scene"><WindowScene/></div>
    <Tools/>
    <SpotTable/>
    <toasts.ToastList/>
    <tooltips.Tooltips/>
  </main>
}
