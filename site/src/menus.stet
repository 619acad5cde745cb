// The title card and the pause menu.
import widgets/dialog
import widgets/shortcuts { KeyCaps }
import ./controls
import ./game
import ./rules/street { Route }
import ./saved

table blurb(route: Route) -> Str {
  :adagio  => "A gentle morning roll"
  :allegro => "Steeper, with more cats"
  :presto  => "You'll want the brake"
}

live is_tour_suggested = game.invitation is none and game.tour_invitation is not none

pub view TitleCard() {
  <section class="title-card">
    <h1>"Piano " <em>"on"</em> " Skateboards"</h1>
    <p class="scrolls">
      "The movers forgot their dolly. As each board slips out the back, "
      <b>"tap it or drag it under the front"</b>
      ". Tap cats and doors, and arrive with all the keys you can."
    </p>
    <div class="routes">
      for route in Route.all { <RouteButton route={route}/> }
      <TourButton/>
    </div>
    <p class="keys-help">
      for (keys, label) in [
        ("left", "snatch"), ("right", "feed"), ("up", "shoo"), ("down", "push"), ("space", "brake"),
      ]
          key label {
        <span><KeyCaps keys={keys}/>" {label}"</span>
      }
    </p>
  </section>
}

view RouteButton(route: Route) {
  live is_suggested = not @is_tour_suggested and route == (game.invitation?.route else Route.adagio)

  <button
    class="route"
    class.primary={@is_suggested}
    autofocus={@is_suggested}
    on.click={game.start(route)}
  >
    <b>{route.title}</b>
    <small>
      if game.invitation is some(sent) and sent.route == route {
        "No. {sent.seed}, from your link"
      } else {
        {blurb(route)}
      }
    </small>
    if saved.best_on(route) is some(best) { <span class="best">"Best: {best}"</span> }
  </button>
}

view TourButton() {
  <button
    class="route"
    class.primary={@is_tour_suggested}
    autofocus={@is_tour_suggested}
    on.click={game.start_tour()}
  >
    <b>"Go on tour"</b>
    <small>
      if game.tour_invitation is some(number) {
        "No. {number}, from your link"
      } else {
        "Race for the money"
      }
    </small>
    if saved.best_purse is some(best) { <span class="best">"Best: ${best}"</span> }
  </button>
}

pub view PauseMenu() {
  <dialog.Dialog
    class="pause"
    aria-label="Paused"
    on.close={game.resume()}
    on.keydown={controls.ignore_held_key(event)}
  >
    <h2>"Intermission"</h2>
    <div class="scrolls">
      <p class="muted">
        "The plumb line is the piano's balance point. Keep it over the bar that's under the boards. "
        "Braking buys you time, but swings it forward. Pushing gains speed, and swings it back."
      </p>
      <shortcuts.Sheet commands={controls.commands}/>
    </div>
    <div class="choices">
      <button class="primary" autofocus on.click={game.resume()}>"Resume"</button>
      <button on.click={game.retry()}>"Start over"</button>
      <button on.click={game.show_title()}>"Menu"</button>
    </div>
  </dialog.Dialog>
}
