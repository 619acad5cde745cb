// One sentence about whatever the player should attend to now.
import ./rules/rig { boards_to_start }
import ./rules/trip { Trip }

pub fn advice(trip: Trip) -> Text {
  if trip.is_delivered() { return "Delivered!" }
  if trip.has_missed_curtain() { return "Too late. The curtain has gone up." }
  if trip.is_over() { return "That was the last key." }

  rig = trip.rig
  missing = boards_to_start - rig.boards_in_line()
  match rig.pose.stance {
    :carried if missing > 0 => {
      wanted = missing.with_noun("more board", "more boards")
      them = if missing == 1 { "it" } else { "them" }
      return "Tap {wanted} or drag {them} under the front, and the movers will let go."
    }
    :carried => return "Here we go!"
    :grounded => return "Ouch."
    :tipping if rig.pose.end == :front => return "It's tipping! Get a board under the front!"
    :tipping => return "It's tipping backward! Brake to throw its weight forward."
    :level | :righting => {}
  }

  if trip.grip is some(id) and rig.bears_weight(id) {
    return "That board is bearing weight. Hold on, and it's yours when it slips out."
  }

  match trip.nuisances().first() {
    some(:door(_)) => return "Tap the car door to slam it shut."
    some(:cat(i)) if trip.cats[i].mood == :riding =>
      return "That cat is upsetting the balance. Tap it."
    some(:cat(_)) => return "Tap the cat to shoo it."
    none => {}
  }

  if trip.drains.any(drain => drain.is_raised and 0.0 < drain.at - rig.distance < 8.0) {
    return "A drain is coming. It will snag a board, so have a spare ready."
  }

  if rig.boards.any(board => board.is_wet and board.place == :in_line) {
    return "A board that's been in the gutter is wet, and slips out sooner."
  }

  "Keep feeding boards under the front."
}
