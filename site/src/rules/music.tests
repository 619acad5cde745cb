expect read_score("A0 . C4 C#4 C8") == [some(0), none, some(39), some(40), some(87)]
expect frequency(key_named("A4")) == 440.0

test "the tune waits for the piano to move, and begins on B" {
  expect beat_at(0.0) == 0 and beat_at(0.01) == 1
  expect keys_on(0) == [key_named("B2"), key_named("B3")]
}

test "the tune stays on the keyboard, however long the street" (beat: u16) {
  expect keys_on(beat).size <= 2
}
