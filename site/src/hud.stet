// The figures and buttons that are on screen during a trip.
import icons { Icon }
import ./coach
import ./controls
import ./game
import ./keyboard { Keyboard }
import ./saved

pub view Hud() {
  live route = game.trip.street.route
  live meters_left = game.trip.meters_left()

  <header class="hud">
    <div class="gauge">
      <p class="key-count">
        <span><b>"{game.piano_keys.working()}"</b>" working"</span>
        <span>"{game.piano_keys.broken()} broken"</span>
      </p>
      <Keyboard keys={game.piano_keys}/>
    </div>
    <div class="gauge">
      <p class="distance">
        <span><b>"{@meters_left} m"</b>" to go"</span>
        <span class="wide-only">{@route.title}</span>
      </p>
      <progress
        aria-label="Distance covered"
        max={@route.length}
        value={@route.length - F64(@meters_left)}
      ></progress>
    </div>
    <div class="tools">
      <button
        class="icon"
        aria-label="Sound"
        aria-pressed={not saved.is_muted}
        on.click={saved.toggle_sound()}
      >
        <Icon name={if saved.is_muted { icons.volume_x } else { icons.volume_2 }}/>
      </button>
      <button class="icon" aria-label="Pause" on.click={game.pause()}>
        <Icon name={icons.pause}/>
      </button>
    </div>
  </header>
  <footer class="hud">
    <BrakeButton/>
    <p class="coach" role="status">{coach.advice(game.trip)}</p>
  </footer>
}

view BrakeButton() {
  live brake = game.trip.brake

  // With a handler for moves, the button hears the pointer lift even if it has slid off.
  <button
    class="brake"
    aria-pressed={@brake.is_on}
    on.pointerdown={if event.button == 0 { controls.hold_brake(:pointer(event.id)) }}
    on.contextmenu={event.prevent_default()}
    on.pointermove={}
    on.pointerup={controls.release_brake(:pointer(event.id))}
    on.pointercancel={controls.release_brake(:pointer(event.id))}
  >
    if @brake.is_overheated { "Too hot!" } else { "Brake" }
    <span class="heat"><span style.width="{100.0 * @brake.heat}%"></span></span>
  </button>
}
