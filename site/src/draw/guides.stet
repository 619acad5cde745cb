// Marks that show the player where a board should go, and what to shoo away.
import browser
import ../camera { Camera }
import ../layout { board_spot, drop_at, feed_spot, glove_spot, slope_beside_piano, warning_spot }
import ../rules/boards { from_the_back, nose }
import ../rules/glove { Glove }
import ../rules/point { Point }
import ../rules/rig { boards_to_start }
import ../rules/trip { Trip }
import ./pen { Pen, ink, ivory }

const turn_color = "#b8f5cf"

// Outlines the next board's place, and lights it up when letting go would put the board there.
pub fn draw_slot(pen: Pen, trip: Trip, hand: Point?) {
  is_holding = trip.rig.held() is not none
  is_aimed = is_holding and hand is some(point) and drop_at(trip, point) == :at_the_nose
  pen.faded(if is_holding or not trip.rig.is_rolling() { 1.0 } else { 0.4 }, () => {
    pen.placed(feed_spot(trip), angle: slope_beside_piano(trip, nose), () => {
      pen.box(if is_aimed { "#6ff0a0" } else { "#ffffff30" }, -0.46, -0.32, 0.92, 0.36, radius: 0.1)
      pen.context.set_line_dash([0.09, 0.09])
      pen.outline(ivory, 0.04)
    })
  })
}

// While the movers wait, an arrow leads from the nearest loose board to the slot.
pub fn draw_arrow(pen: Pen, trip: Trip, clock: F64) {
  rig = trip.rig
  if rig.pose.stance != :carried or rig.boards_in_line() >= boards_to_start { return }
  if trip.grip is not none { return }
  id = from_the_back(rig.boards, :loose).last() else return
  (from, to) = (board_spot(trip, id) + Point(0.2, 0.15), feed_spot(trip) + Point(0.0, 0.2))
  pen.placed(to, () => {
    pen.line(ivory, 0.08, [(-0.28, 0.1), (0.0, 0.0), (0.06, 0.29)])
    pen.context.set_line_dash([0.12, 0.18])
    pen.context.line_dash_offset = -clock
    pen.curve(ivory, 0.08, (from - to).pair(), (-1.0, 1.5), (0.0, 0.0))
  })
}

pub fn draw_warnings(pen: Pen, camera: Camera, trip: Trip) {
  for nuisance in trip.nuisances() {
    pen.placed(warning_spot(trip, camera, nuisance), () => {
      pen.shape(ink, [(-0.18, 0.25), (0.18, 0.25), (0.0, 0.52)])
      pen.box("#ffc233", -0.75, -0.29, 1.5, 0.58, radius: 0.29)
      pen.outline(ink, 0.05)
      pen.write(ink, if nuisance is :door(_) { "Slam!" } else { "Shoo!" }, 0.0, 0.02, 0.38)
    })
  }
}

// Each board that's waiting for the glove is tagged with its turn.
pub fn draw_turns(pen: Pen, trip: Trip, glove: Glove) {
  for turn, id in glove.waiting(trip) {
    pen.placed(board_spot(trip, id) - Point(0.0, 0.8), () => {
      pen.shape(ink, [(-0.16, 0.26), (0.16, 0.26), (0.0, 0.48)])
      pen.disc(turn_color, 0.0, 0.0, 0.31)
      pen.outline(ink, 0.05)
      pen.write(ink, "{turn + 1}", 0.0, 0.0, 0.46)
    })
  }
}

// The glove reaches up from below, and its fingers curl when it has hold of a board.
pub fn draw_glove(pen: Pen, trip: Trip, glove: Glove) {
  (spread, tips) = if trip.grip is none { (1.6, -0.1) } else { (1.0, 0.04) }
  pen.placed(glove_spot(trip, glove), angle: -0.2, () => {
    for (color, extra) in [(ink, 0.06), ("#ffffff", 0.0)] {
      for x in [-0.12, 0.0, 0.12] {
        pen.line(color, 0.1 + extra, [(x, 0.25), (spread * x, tips)])
      }

      pen.line(color, 0.1 + extra, [(-0.1, 0.34), (-0.29, 0.2)])
      pen.line(color, 0.12 + extra, [(-0.1, 0.52), (0.1, 0.52)])
      pen.disc(color, 0.0, 0.28, 0.175 + extra / 2.0)
    }
  })
}
