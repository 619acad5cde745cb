// The only brake is a mover's heels, and they overheat.

const seconds_to_overheat = 3.0
const seconds_to_cool = 5.0

// `heat` runs from 0 to 1. Boots that reach 1 are no use until they've cooled right down.
pub type Brake {
  pub readonly heat: F64 = 0.0,
  pub readonly is_overheated: Bool = false,
  pub readonly is_on: Bool = false,
}

pub fn Brake.new() -> Brake { Brake {} }

pub fn Brake.advance(edit self, seconds: F64, is_wanted: Bool) {
  @is_on = is_wanted and not @is_overheated
  change = if @is_on { seconds / seconds_to_overheat } else { -seconds / seconds_to_cool }
  @heat = (@heat + change).clamp(0.0, 1.0)
  @is_overheated = @heat == 1.0 or (@is_overheated and @heat > 0.0)
}
