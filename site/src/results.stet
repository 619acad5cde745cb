// The count of surviving keys that ends a trip.
import widgets/dialog
import widgets/toasts
import ./address
import ./controls
import ./game
import ./keyboard { PlayableKeyboard }
import ./rules/keys { Key, key_count }
import ./rules/music
import ./sound

table verdict(working: Int) -> Str {
  88      => "Not a scratch. Nobody need ever know."
  76..=87 => "Hardly anyone plays those notes anyway."
  56..=75 => "The pianist has agreed to transpose."
  31..=55 => "Tonight's program is now experimental jazz."
  1..=30  => "It may still manage Chopsticks."
  else    => "It will make a lovely bookshelf."
}

pub view Results() {
  live street = game.current_address()

  <dialog.AlertDialog
    class="results"
    aria-label="The count"
    on.close={game.show_title()}
    on.keydown={controls.ignore_held_key(event)}
  >
    <div class="scrolls">
      <p class="docket">"{@street.route.title}, No. {@street.seed}"</p>
      <Count/>
      <Tally/>
    </div>
    <div class="choices">
      <button class="primary" on.click={game.play(address.anywhere_on(@street.route))}>
        "New street"
      </button>
      <button on.click={game.retry()}>"Same street"</button>
      <button on.click={await copy_link(@street.link(), "street")}>"Copy link"</button>
      <button on.click={game.show_title()}>"Menu"</button>
    </div>
  </dialog.AlertDialog>
}

pub fn copy_link(link: Text, subject: Text) {
  if await Clipboard.write(link) {
    toasts.show("Copied. Whoever opens it gets this very {subject}.", kind: :success)
  } else {
    toasts.show("This browser wouldn't copy it. The link is {link}", kind: :error, duration: 20s)
  }
}

// Tries each key from bottom to top, and then leaves the keyboard to the player.
pub view Count(outcome: Str = "survived") {
  var tried = 0
  var pressed: Key? = none
  var is_counting = true
  live working = game.piano_keys.working()

  // A key that has been tried may be mended while the count goes on.
  live counted = List.filled_by(@tried, key => game.piano_keys.works(key)).count(works => works)

  fn strike(key: Key) {
    @pressed = key
    sound.strike(key, game.piano_keys)
  }

  task count_keys {
    for key in 0..key_count {
      strike(key)
      @tried += 1
      await sleep(25ms)
    }

    @pressed = none
    @is_counting = false
  }

  action give_recital() {
    restart if running

    for note in music.recital {
      if note is some(key) { strike(key) }
      await sleep(190ms)
    }

    @pressed = none
  }

  // The heading takes the focus, so that a Space that was meant for the brake presses nothing.
  <h2 tabindex="-1" autofocus aria-label="{@working} of {key_count} keys {outcome}">
    <b>"{@counted}"</b>" of {key_count} keys {outcome}"
  </h2>
  <p class="verdict">
    if @is_counting { "Counting…" } else { {verdict(@working)} }
  </p>
  <PlayableKeyboard keys={game.piano_keys} pressed={@pressed} on.strike={strike(value)}/>
  <p class="recital">
    "Try the keys, or "
    <button class="link" disabled={@is_counting} on.click={give_recital()}>
      "hear the recital"
    </button>
  </p>
}

view Tally() {
  live tally = game.trip.tally

  <dl class="tally">
    <div><dt>"Broken keys"</dt><dd>"{game.piano_keys.broken()}"</dd></div>
    <div><dt>"Crashes"</dt><dd>"{@tally.crashes}"</dd></div>
    <div><dt>"Doors hit"</dt><dd>"{@tally.doors_hit}"</dd></div>
    <div><dt>"Close calls"</dt><dd>"{@tally.saves}"</dd></div>
    <div><dt>"Boards fed"</dt><dd>"{@tally.feeds}"</dd></div>
    <div><dt>"Seconds"</dt><dd>"{@tally.seconds.to_fixed(0)}"</dd></div>
  </dl>
}
