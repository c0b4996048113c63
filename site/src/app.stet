import ./studio/sketchbook { sketches }
import ./views/painting { Painting }
import ./views/window_scene { WindowScene }

view Page() {
  <main class="light">
    <header><h1>"Sea Glass Suncatcher"</h1></header>
    <figure class="sketch">
      <Painting sketch={sketches[0]} shows_spots={true}/>
      <figcaption><h2>{sketches[0].title}</h2></figcaption>
    </figure>
    <div class="scene"><WindowScene/></div>
  </main>
}
