import browser
import ../paint/watercolor { paint_sketch }
import ../rules/sketch { Sketch }

pub view PinnedSketch(sketch: Sketch) {
  <figure class="sketch">
    <Painting sketch={sketch} shows_spots={true}/>
    <figcaption>
      <h2>{sketch.title}</h2>
      <small class="muted">"{sketch.pieces.size} pieces, {sketch.spare_count()} spare"</small>
    </figcaption>
  </figure>
}

pub view Painting(sketch: Sketch, shows_spots: Bool = false) {
  <canvas
    key={sketch}
    class="painting"
    width="590"
    height="590"
    role="img"
    aria-label="A watercolor of {sketch.title}"
    on.mount={
      loop {
        paint_sketch(element, sketch, shows_spots)

        // A browser whose graphics have restarted gives the canvas back empty.
        _ = await element.next_contextrestored()
      }
    }
  ></canvas>
}
