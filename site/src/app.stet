// The page: a canvas that fills the window, with the controls and menus on top of it.
import browser
import ./coach
import ./controls
import ./draw/pen { Pen }
import ./draw/scene
import ./game

// After a longer gap between frames than this many seconds, the game doesn't try to catch up.
const longest_frame = 0.1

view Page() {
  <main on.keydown={controls.key_down(event)} on.keyup={controls.key_up(event)}>
    <canvas
      role="img"
      aria-label="A piano on skateboards, on a hilly street"
      on.mount={await animate(element)}
      on.pointerdown={controls.press(event)}
      on.pointermove={controls.move(event)}
      on.pointerup={controls.lift(event)}
      on.pointercancel={controls.cancel(event)}
    ></canvas>
    <p class="coach" role="status">{coach.advice(game.trip)}</p>
  </main>
}

fn animate(canvas: HTMLCanvasElement) {
  context = canvas.get_context("2d") else return
  var last_frame = await Window.next_frame()
  loop {
    now = await Window.next_frame()
    game.advance(
      min((now - last_frame) / 1000.0, longest_frame),
      controls.hand,
      controls.wants_brake,
    )
    last_frame = now
    scene.draw(Pen { context }, game.camera, game.trip, game.motion, game.glove)
  }
}
