// The piano's keys, and which of them still work.

pub const key_count = 88
pub const white_count = 52

// Keys are numbered from the lowest A.
pub type Key = Int where 0 <= it < key_count

pub type Keys { is_intact: [Bool; key_count] }

pub fn Keys.new() -> Keys {
  claim result.working() == 88

  Keys { is_intact: [true; key_count] }
}

pub fn Keys.works(self, key: Key) -> Bool { @is_intact[key] }

pub fn Keys.working(self) -> Int {
  claim result == range_list(0, 88).count(key => @works(key))

  @is_intact.count(is_intact => is_intact)
}

pub fn Keys.broken(self) -> Int {
  claim @working() + result == 88

  @is_intact.count(is_intact => not is_intact)
}

// This many more keys are broken, or all of them if fewer were left.
pub spec fn Keys.has_lost(self, count: Int, earlier: Keys) -> Bool {
  @working() == max(earlier.working() - count, 0) and @has_none_mended(earlier)
}

pub spec fn Keys.has_none_mended(self, earlier: Keys) -> Bool {
  every key: Key {
    if @works(key) { earlier.works(key) }
  }
}

// This many more keys work, and they're the lowest of those that were broken.
pub spec fn Keys.has_regained(self, count: Int, earlier: Keys) -> Bool {
  @working() == earlier.working() + count and earlier.has_none_mended(self) and every key: Key {
    if @works(key) and not earlier.works(key) {
      every lower in 0..key { @works(lower) }
    }
  }
}

// Breaks the working key that's nearest to `aim`, and returns it.
pub fn Keys.break_near(edit self, aim: Key) -> Key? {
  claim (result is none) == (old @working() == 0)
  claim @working() == max(old @working() - 1, 0)
  claim every key: Key { @works(key) == (old @works(key) and result != some(key)) }

  var nearest: Key? = none
  for key in 0..key_count {
    invariant nearest is not none or every lower in 0..key { not @is_intact[lower] }

    if not @is_intact[key] { continue }
    if nearest is some(other) and (other - aim).abs() <= (key - aim).abs() { continue }
    nearest = key
  }

  @is_intact[try nearest] = false
  nearest
}

// Mends the lowest `count` of the broken keys.
pub fn Keys.mend_lowest(edit self, count: Size) {
  require count <= @broken()
  claim @has_regained(count, old self)

  for _ in 0..count {
    lowest = @is_intact.find(false) else panic("a key is still broken")
    @is_intact[lowest] = true
  }
}

pub fn is_black(key: Key) -> Bool { key % 12 is 1 | 4 | 6 | 9 | 11 }

// A key's place and width on the keyboard are measured in white keys.
pub fn left_edge(key: Key) -> F64 {
  within_octave = [0.0, 0.7, 1.0, 2.0, 2.7, 3.0, 3.7, 4.0, 5.0, 5.7, 6.0, 6.7]
  7.0 * F64(key / 12) + within_octave[key % 12]
}

pub fn width_of(key: Key) -> F64 {
  if is_black(key) { 0.6 } else { 1.0 }
}
