// What the browser remembers between visits.
import json { Json }
import storage

data Saved { is_muted: Bool = false }
Saved is Json

live saved = storage.slot("piano-on-skateboards", Saved {})

pub live is_muted = @saved.value.is_muted

pub fn toggle_sound() { @saved.change(it => it.is_muted = not it.is_muted) }
