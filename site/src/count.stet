// The card that counts the keys after a street, on a single trip or on tour.
import widgets/dialog
import widgets/toasts
import ./controls
import ./game
import ./keyboard { PlayableKeyboard }
import ./rules/keys { Key, key_count }
import ./rules/music
import ./sound

table verdict(working: Int) -> Str {
  88      => "Not a scratch. Nobody need ever know."
  76..=87 => "Hardly anyone plays those notes anyway."
  56..=75 => "The pianist has agreed to transpose."
  31..=55 => "Tonight's program is now experimental jazz."
  1..=30  => "It may still manage Chopsticks."
  else    => "It will make a lovely bookshelf."
}

// In a small window, `figures` scrolls with the count, and the children stay in view.
pub view CountCard(
  docket: Str,
  outcome: Str,
  on.close,
  figures: view(),
  children: view(),
  ...dialog,
) {
  <dialog.AlertDialog
    class="results"
    on.close={on.close()}
    on.keydown={controls.ignore_held_key(event)}
    ...
  >
    <div class="scrolls">
      <p class="docket">{docket}</p>
      <Count outcome={outcome}/>
      figures()
    </div>
    children()
  </dialog.AlertDialog>
}

// Tries each key from bottom to top, and then leaves the keyboard to the player.
view Count(outcome: Str) {
  var tried = 0
  var pressed: Key? = none
  var is_counting = true
  live working = game.piano_keys.working()

  // A key that has been tried may be mended while the count goes on.
  live counted = List.filled_by(@tried, key => game.piano_keys.works(key)).count(works => works)

  fn strike(key: Key) {
    @pressed = key
    sound.strike(key, game.piano_keys)
  }

  task count_keys {
    for key in 0..key_count {
      strike(key)
      @tried += 1
      await sleep(25ms)
    }

    @pressed = none
    @is_counting = false
  }

  action give_recital() {
    restart if running

    for note in music.recital {
      if note is some(key) { strike(key) }
      await sleep(190ms)
    }

    @pressed = none
  }

  // The heading takes the focus, so that a Space that was meant for the brake presses nothing.
  <h2 tabindex="-1" autofocus aria-label="{@working} of {key_count} keys {outcome}">
    <b>"{@counted}"</b>" of {key_count} keys {outcome}"
  </h2>
  <p class="verdict">
    if @is_counting { "Counting…" } else { {verdict(@working)} }
  </p>
  <PlayableKeyboard keys={game.piano_keys} pressed={@pressed} on.strike={strike(value)}/>
  <p class="recital">
    "Try the keys, or "
    <button class="link" disabled={@is_counting} on.click={give_recital()}>
      "hear the recital"
    </button>
  </p>
}

pub fn copy_link(link: Text, subject: Text) {
  if await Clipboard.write(link) {
    toasts.show("Copied. Whoever opens it gets this very {subject}.", kind: :success)
  } else {
    toasts.show("This browser wouldn't copy it. The link is {link}", kind: :error, duration: 20s)
  }
}
