// The count of surviving keys that ends a trip.
import widgets/dialog
import ./address
import ./game
import ./rules/keys { key_count }

table verdict(working: Int) -> Str {
  88      => "Not a scratch. Nobody need ever know."
  76..=87 => "Hardly anyone plays those notes anyway."
  56..=75 => "The pianist has agreed to transpose."
  31..=55 => "Tonight's program is now experimental jazz."
  1..=30  => "It may still manage Chopsticks."
  else    => "It will make a lovely bookshelf."
}

pub view Results() {
  live working = game.piano_keys.working()
  live tally = game.trip.tally

  <dialog.AlertDialog class="results" aria-label="The count" on.close={game.show_title()}>
    <p class="docket">"{game.trip.street.route.title}, No. {game.trip.street.seed}"</p>
    // The heading takes the focus, so that a Space that was meant for the brake presses nothing.
    <h2 tabindex="-1" autofocus><b>"{@working}"</b>" of {key_count} keys survived"</h2>
    <p class="verdict">{verdict(@working)}</p>
    <dl class="tally">
      <div><dt>"Broken keys"</dt><dd>"{game.piano_keys.broken()}"</dd></div>
      <div><dt>"Crashes"</dt><dd>"{@tally.crashes}"</dd></div>
      <div><dt>"Doors hit"</dt><dd>"{@tally.doors_hit}"</dd></div>
      <div><dt>"Close calls"</dt><dd>"{@tally.saves}"</dd></div>
      <div><dt>"Boards fed"</dt><dd>"{@tally.feeds}"</dd></div>
      <div><dt>"Seconds"</dt><dd>"{@tally.seconds.to_fixed(0)}"</dd></div>
    </dl>
    <div class="choices">
      <button class="primary" on.click={game.play(address.anywhere_on(game.trip.street.route))}>
        "New street"
      </button>
      <button on.click={game.retry()}>"Same street"</button>
      <button on.click={game.show_title()}>"Menu"</button>
    </div>
  </dialog.AlertDialog>
}
