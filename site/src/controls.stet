// Turns the keys into moves in the game, and stops the play when the player is called away.
import widgets/shortcuts { Command }
import ./efforts
import ./fingers
import ./game

pub type Action = snatch | feed | shoo | brake | push | pause

pub const commands: List<Command<Action>> = [
  Command { id: Action.snatch, label: "Snatch a board", keys: "left" },
  Command { id: Action.feed, label: "Feed it under the front", keys: "right" },
  Command { id: Action.shoo, label: "Shoo a cat or slam a door", keys: "up" },
  Command { id: Action.brake, label: "Brake (hold)", keys: "space" },
  Command { id: Action.push, label: "Push (hold)", keys: "down" },
  Command { id: Action.pause, label: "Pause", keys: "escape" },
]

var listener = shortcuts.Listener()

task pause_when_away {
  loop {
    await Window.wait_for(["blur", "visibilitychange"])
    game.pause()
  }
}

// A key or a pointer that's let go while a menu is up may never be heard of again.
task let_go_for_menus {
  run while game.phase != :playing

  fingers.let_go_of_everything()
}

// A key that's still down when a menu opens or closes would otherwise press whatever has the focus
// next. Keys don't bubble out of a dialog, so each one has to call this itself.
pub fn ignore_held_key(event: KeyEvent) {
  if event.repeat and event.key is "Escape" | "Enter" | " " { event.prevent_default() }
}

pub fn key_down(event: KeyEvent) {
  ignore_held_key(event)
  if game.phase != :playing { return }
  chosen = @listener.press(event, commands) else return
  match chosen {
    :snatch => if fingers.hand is none { game.snatch() } else { game.dismiss_glove() }
    :feed => game.feed()
    :shoo => if not event.repeat and game.trip.nuisances().first() is some(first) {
      game.shoo(first)
    }
    :brake => efforts.start(:brake, :key)
    :push => efforts.start(:push, :key)
    :pause => if not event.repeat { game.pause() }
  }
}

pub fn key_up(event: KeyEvent) {
  if event.key == "ArrowDown" { efforts.stop(:push, :key) }
  if event.key != " " or not efforts.is_held(:brake, :key) { return }

  // Otherwise, this would also press whichever button has the focus.
  event.prevent_default()
  efforts.stop(:brake, :key)
}
