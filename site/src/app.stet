// The page: a canvas that fills the window, with the controls and menus on top of it.
import browser
import widgets/toasts
import ./controls
import ./draw/pen { Pen }
import ./draw/scene
import ./efforts
import ./finale { Finale }
import ./fingers
import ./game
import ./hall { Hall }
import ./hud { Hud }
import ./menus { PauseMenu, TitleCard }
import ./results { Results }

// After a longer gap between frames than this many seconds, the game doesn't try to catch up.
const longest_frame = 0.1

view Page() {
  <main class="light" on.keydown={controls.key_down(event)} on.keyup={controls.key_up(event)}>
    <canvas
      role="img"
      aria-label="A piano on skateboards, on a hilly street"
      on.mount={await animate(element)}
      on.pointerdown={fingers.press(event)}
      on.pointermove={fingers.move(event)}
      on.pointerup={fingers.lift(event)}
      on.pointercancel={fingers.cancel(event)}
    ></canvas>
    if game.phase is :playing | :paused { <Hud/> }
    if game.phase == :title { <TitleCard/> }
    if game.phase == :paused { <PauseMenu/> }
    if game.phase == :finished {
      if game.tour is some(tour) {
        if tour.stage is :ended(ending) {
          <Finale tour={tour} ending={ending}/>
        } else {
          <Hall tour={tour}/>
        }
      } else {
        <Results/>
      }
    }
    <toasts.ToastList/>
  </main>
}

fn animate(canvas: HTMLCanvasElement) {
  context = canvas.get_context("2d") else return
  var last_frame = await Window.next_frame()
  loop {
    now = await Window.next_frame()
    fingers.notice_long_presses(now)
    game.advance(
      min((now - last_frame) / 1000.0, longest_frame),
      fingers.hand,
      efforts.wants_brake,
      efforts.wants_push,
    )
    last_frame = now
    scene.draw(
      Pen { context },
      game.shaken_camera(),
      game.trip,
      game.piano_keys,
      game.motion,
      game.effects,
      game.shown_glove(),
    )
  }
}
