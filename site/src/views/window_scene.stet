// The canvas on which the game is played.
import browser
import ../paint/easel { Easel, extent_of }
import ../paint/hoop { paint_hoop }

pub view WindowScene() {
  <canvas
    id="window"
    role="img"
    aria-label="A hoop in a window"
    on.mount={await animate(element)}
  ></canvas>
}

fn animate(canvas: HTMLCanvasElement) {
  loop {
    easel = Easel(canvas)
    paint_hoop(easel.begin_frame())
    while extent_of(canvas) == easel.extent { _ = await Window.next_frame() }
  }
}
