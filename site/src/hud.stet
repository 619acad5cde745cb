// The figures and buttons that are on screen during a trip.
import icons { Icon }
import ./coach
import ./efforts { Effort }
import ./fingers { tap_slack }
import ./game
import ./keyboard { Keyboard }
import ./rules/curtain { Curtain }
import ./rules/tour { Tour }
import ./saved

pub view Hud() {
  live route = game.trip.street.route
  live length = game.trip.street.length
  live meters_left = game.trip.meters_left()
  live brake = game.trip.brake

  <header class="hud">
    <div class="gauge">
      <p class="key-count">
        <span><b>"{game.piano_keys.working()}"</b>" working"</span>
        <span>"{game.piano_keys.broken()} broken"</span>
      </p>
      <Keyboard keys={game.piano_keys}/>
    </div>
    <div class="gauge">
      <p class="distance">
        <span><b>"{@meters_left} m"</b>" to go"</span>
        <span class="wide-only">
          if game.tour is some(tour) { "Tour No. {tour.number}" } else { {@route.title} }
        </span>
      </p>
      <progress
        aria-label="Distance covered"
        max={@length}
        value={@length - F64(@meters_left)}
      ></progress>
    </div>
    if game.tour is some(tour) and game.trip.curtain is some(curtain) {
      <TourGauge tour={tour} curtain={curtain}/>
    }
    <div class="tools">
      <ToolButton
        aria-label="Sound"
        aria-pressed={not saved.is_muted}
        on.use={saved.toggle_sound()}
      >
        <Icon name={if saved.is_muted { icons.volume_x } else { icons.volume_2 }}/>
      </ToolButton>
      <ToolButton aria-label="Pause" on.use={game.pause()}><Icon name={icons.pause}/></ToolButton>
    </div>
  </header>
  <footer class="hud">
    <div class="efforts">
      <EffortButton effort={:brake} is_on={@brake.is_on}>
        if @brake.is_overheated { "Too hot!" } else { "Brake" }
        <span class="heat"><span style.width="{100.0 * @brake.heat}%"></span></span>
      </EffortButton>
      <EffortButton effort={:push} is_on={game.trip.is_pushing}>"Push"</EffortButton>
    </div>
    <p class="coach" role="status">{coach.advice(game.trip)}</p>
  </footer>
}

view TourGauge(tour: Tour, curtain: Curtain) {
  // This rounds down, as the fee does.
  live tenths = curtain.left / 100ms

  <div class="gauge tour" class.hurry={curtain.is_close()}>
    <p>
      <span role="timer"><b>"{@tenths / 10}.{@tenths % 10} s"</b>" left"</span>
      <strong role="alert">
        if curtain.is_close() { "Hurry!" }
      </strong>
    </p>
    <p><span>"Hall {tour.hall()}"</span><span>"Purse ${tour.purse}"</span></p>
  </div>
}

// A browser makes no click of a tap while another finger is down, so this goes by the lift itself.
view ToolButton(on.use, children: view(), ...button) {
  var has_answered_lift = false

  // The mouse events that follow a lone tap would take the focus from the menu that it opened.
  fn press(event: PointerEvent) {
    if event.touch { event.prevent_default() }
  }

  fn lift(event: PointerEvent) {
    @has_answered_lift = event.touch
      and -tap_slack <= event.x <= event.width + tap_slack
      and -tap_slack <= event.y <= event.height + tap_slack
    if @has_answered_lift { on.use() }
  }

  // A lone tap is still followed by a click. A key's click is told apart by having no count.
  fn click(event: PointerEvent) {
    if not @has_answered_lift or event.click_count == 0 { on.use() }
    @has_answered_lift = false
  }

  <button
    class="icon"
    on.pointerdown={press(event)}
    on.pointerup={lift(event)}
    on.click={click(event)}
    ...
  >
    children()
  </button>
}

view EffortButton(effort: Effort, is_on: Bool, children: view()) {
  // With a handler for moves, the button hears the pointer lift even if it has slid off.
  <button
    aria-pressed={is_on}
    on.pointerdown={if event.button == 0 { efforts.start(effort, :pointer(event.id)) }}
    on.contextmenu={event.prevent_default()}
    on.pointermove={}
    on.pointerup={efforts.stop(effort, :pointer(event.id))}
    on.pointercancel={efforts.stop(effort, :pointer(event.id))}
  >
    children()
  </button>
}
