// The canvas on which the game is played.
import browser
import ../hint
import ../paint/easel { Easel, extent_of }
import ../paint/frame { paint_frame }
import ../play
import ../pointer
import ../scene { Motion, Scene }

live current = Scene {
  game: play.shown,
  grip: play.grip,
  chosen: play.chosen,
  hovered: play.hovered,
  advised: play.advice?.index,
  offer: play.offer,
  ghost: hint.ghost,
  is_sunny: play.is_sunny,
}

pub view WindowScene() {
  <canvas
    key={play.sheet}
    id="window"
    role="img"
    aria-label="A hoop in a window, holding {play.game.hung_count()} of {play.game.pieces.size} pieces"
    class.can-grab={play.hovered is not none}
    class.grabbing={play.grip is not none}
    on.pointerdown={pointer.press(event)}
    on.pointermove={pointer.move(event)}
    on.pointerup={pointer.lift(event)}
    on.pointercancel={pointer.cancel(event)}
    on.pointerleave={pointer.leave()}
    on.wheel={pointer.wheel(event)}
    on.mount={loop { await animate(element) }}
  ></canvas>
}

// A browser whose graphics have restarted gives some or all of its canvases back empty.
var is_wiped = false

// Keeps the canvas up to date, and returns when it needs a new easel.
fn animate(canvas: HTMLCanvasElement) {
  easel = Easel(canvas, play.game.pieces)
  canvases = easel.spare_canvases() + [canvas]
  await race(() => await paint_frames(canvas, easel), () => await until_wiped(canvases))
}

fn until_wiped(canvases: [HTMLCanvasElement]) {
  @is_wiped = false
  for canvas in canvases { canvas.on_contextrestored(_ => @is_wiped = true) }
  await until @is_wiped
}

// Returns when the canvas's size changes.
fn paint_frames(canvas: HTMLCanvasElement, easel: Easel) {
  var painted = copy @current, motion = Motion.at_rest(@current, easel.stage())
  paint_frame(easel, painted, motion)

  var last_frame = await Window.next_frame()
  while extent_of(canvas) == easel.extent {
    now = await Window.next_frame()
    goal = Motion.at_rest(@current, easel.stage())
    jumps = Window.matches_media("(prefers-reduced-motion: reduce)")
    next = if jumps { goal } else { motion.toward(goal, (now - last_frame) / 1000.0) }
    last_frame = now
    if next == motion and @current == painted { continue }
    motion = next
    painted = @current
    paint_frame(easel, painted, motion)
  }
}
