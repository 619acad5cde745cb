// The tunes that the piano plays.
import ./keys { Key }

// In the Hall of the Mountain King, by Grieg.
const theme = read_score(
  "B3 C#4 D4 E4 F#4 D4 F#4 . F4 C#4 F4 . E4 C4 E4 . "
    + "B3 C#4 D4 E4 F#4 D4 F#4 B4 A4 F#4 D4 F#4 A4 . . ."
)

const answer = read_score(
  "F#4 G#4 A#4 B4 C#5 A#4 C#5 . D5 A#4 D5 . C#5 A#4 C#5 . "
    + "F#4 G#4 A#4 B4 C#5 A#4 C#5 . D5 A#4 D5 . C#5 . . ."
)

const theme_bass = read_score("B2 . F#3 . ".repeat(6) + "D3 . A3 . ".repeat(2))
const answer_bass = read_score("F#2 . C#3 . F#2 . C#3 . D3 . A#2 . F#2 . C#3 . ".repeat(2))

// The Entertainer, by Joplin.
pub const recital = read_score(
  "D6 E6 C6 A5 . B5 G5 . D5 E5 C5 A4 . B4 G4 . "
    + "D4 E4 C4 A3 . B3 A3 G#3 G3 . . . G5 . D4 D#4 E4 C5 . E4 C5 . E4 C5 "
    + ". . . . . C6 D6 D#6 E6 C6 D6 E6 . B5 D6 . C6 . G3 . C3"
)

const beats_per_meter = 1.9

// The piano plays as it rolls, like a barrel organ, so the tune gets faster as the hill gets
// steeper.
pub fn beat_at(distance: F64) -> Int { (distance * beats_per_meter).ceil().to_int_clamped() }

// The melody moves up an octave each time through, and starts again after the third.
pub fn keys_on(beat: Int) -> List<Key> {
  (phrase, step) = (beat / theme.size, beat % theme.size)
  is_answer = phrase % 3 == 2
  var chord = List<Key>()
  if (if is_answer { answer_bass[step] } else { theme_bass[step] }) is some(key) { chord.push(key) }
  if (if is_answer { answer[step] } else { theme[step] }) is some(key) {
    chord.push(key + 12 * (phrase / 3 % 3))
  }

  chord
}

pub fn frequency(key: Key) -> F64 { 27.5 * (F64(key) / 12.0).exp2() }

// A score has a word for each beat, which is a note's name or else a dot for a rest.
fn read_score(score: Str) -> List<Key?> {
  score.words().list().map(word => if word == "." { none } else { some(key_named(word)) })
}

fn key_named(name: Str) -> Key {
  letters = ["C", "C#", "D", "D#", "E", "F", "F#", "G", "G#", "A", "A#", "B"]
  semitone = letters.find(name[..name.size - 1]) else panic("a note starts with its letter")
  octave = name[name.size - 1..].to_int() else panic("a note ends with its octave")
  12 * octave + semitone - 9
}
