import ./studio/sketchbook { sketches }
import ./views/painting { Painting }

view Page() {
  <main>
    <h1>"Sea Glass Suncatcher"</h1>
    <Painting sketch={sketches[0]} shows_spots={true}/>
  </main>
}
