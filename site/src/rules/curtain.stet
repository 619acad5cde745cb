// The clock that a tour runs against. It counts in Durations, which add up exactly, so that a piano
// can arrive at zero or with a whole number of seconds left.

pub type Cue = waiting | running | missed

pub type Curtain { pub readonly left: Duration, pub readonly cue: Cue = :waiting }
  claim @left >= 0s

pub fn Curtain.new(allowed: Duration) -> Curtain {
  require allowed >= 0s

  Curtain { left: allowed }
}

pub fn Curtain.is_close(self) -> Bool { @left <= 10s }

// Once the movers have let go, the clock runs on, even if they have to pick the piano up again.
pub fn Curtain.advance(edit self, step: Duration, have_movers_let_go: Bool) {
  require step >= 0s
  spec runs = old @cue == :running or (old @cue == :waiting and have_movers_let_go)
  claim runs or identical(self, old self)

  // Zero itself is still on time.
  claim if runs and step <= old @left { @cue == :running and @left == old @left - step }
  claim if runs and step > old @left { @cue == :missed and @left == 0s }

  if @cue == :waiting and have_movers_let_go { @cue = :running }
  if @cue != :running { return }
  if step > @left { @cue = :missed }
  @left = max(@left - step, 0s)
}
