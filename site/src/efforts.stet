// The brake and the push, each of which is on for as long as a key or a button holds it.

pub type Effort = brake | push

// Several of these may hold an effort on at once.
pub type Holder = key | pointer(Int)

var holds = Set<(Effort, Holder)>()

pub live wants_brake = @holds.any(((effort, _)) => effort == :brake)
pub live wants_push = @holds.any(((effort, _)) => effort == :push)

pub fn is_held(effort: Effort, holder: Holder) -> Bool { @holds.has((effort, holder)) }

pub fn start(effort: Effort, holder: Holder) { @holds.add((effort, holder)) }

pub fn stop(effort: Effort, holder: Holder) { @holds.swap_remove((effort, holder)) }

pub fn stop_all() { @holds.clear() }
