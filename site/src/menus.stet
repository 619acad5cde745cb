// The title card and the pause menu.
import widgets/dialog
import widgets/shortcuts { KeyCaps }
import ./controls
import ./game
import ./rules/street { Route }
import ./saved

table blurb(route: Route) -> Str {
  :adagio  => "A gentle morning roll"
  :allegro => "Steeper, with more cats"
  :presto  => "You'll want the brake"
}

live is_tour_suggested = game.invitation is none and game.tour_invitation is not none

pub view TitleCard() {
  <section class="title-card">
    <h1>"Piano " <em>"on"</em> " Skateboards"</h1>
    <p class="scrolls">
      "The movers forgot their dolly. As each board slips out the back, "
      <b>"tap it or drag it under the front"</b>
      ". Tap cats and doors, and arrive with all the keys you can."
    </p>
    <div class="routes">
      for route in Route.all { <RouteButton route={route}/> }
      <TourButton/>
    </div>
    <p class="keys-help">
      for (keys, label) in [
        ("left", "snatch"), ("right", "feed"), ("up", "shoo"), ("down", "push"), ("space", "brake"),
      ]
          key label {
        <span><KeyCaps keys={keys}/>" {label}"</span>
      }
    </p>
  </section>
}

view RouteButton(route: Route) {
  <StartButton
    title={route.title}
    blurb={blurb(route)}
    linked_number={if game.invitation?.route == some(route) { game.invitation?.seed } else { none }}
    best={saved.best_on(route).map(keys => "{keys}")}
    is_suggested={not @is_tour_suggested and route == (game.invitation?.route else Route.adagio)}
    on.start={game.start(route)}
  />
}

view TourButton() {
  <StartButton
    title="Go on tour"
    blurb="Race for the money"
    linked_number={game.tour_invitation}
    best={saved.best_purse.map(purse => "${purse}")}
    is_suggested={@is_tour_suggested}
    on.start={game.start_tour()}
  />
}

view StartButton(
  title: Str,
  blurb: Str,
  linked_number: Int?,
  best: Text?,
  is_suggested: Bool,
  on.start,
) {
  <button class="route" class.primary={is_suggested} autofocus={is_suggested} on.click={on.start()}>
    <b>{title}</b>
    <small>
      if linked_number is some(number) { "No. {number}, from your link" } else { {blurb} }
    </small>
    if best is some(score) { <span class="best">"Best: {score}"</span> }
  </button>
}

pub view PauseMenu() {
  <dialog.Dialog
    class="pause"
    aria-label="Paused"
    on.close={game.resume()}
    on.keydown={controls.ignore_held_key(event)}
  >
    <h2>"Intermission"</h2>
    <div class="scrolls">
      <p class="muted">
        "The plumb line is the piano's balance point. Keep it over the bar that's under the boards. "
        "Braking buys you time, but swings it forward. Pushing gains speed, and swings it back."
      </p>
      <shortcuts.Sheet commands={controls.commands}/>
    </div>
    <div class="choices">
      <button class="primary" autofocus on.click={game.resume()}>"Resume"</button>
      <button on.click={game.retry()}>"Start over"</button>
      <button on.click={game.show_title()}>"Menu"</button>
    </div>
  </dialog.Dialog>
}
