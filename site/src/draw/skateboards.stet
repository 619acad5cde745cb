// The five boards, each in its own color.
import ../layout { carried_angle, carried_size, slope_beside_piano }
import ../motion { Motion }
import ../rules/boards { Place, board_height, board_length, from_the_back }
import ../rules/trip { Trip }
import ./pen { Pen, ink, ivory }

const deck_colors = ["#ff6b81", "#ffd23f", "#3fd8e0", "#ff9440", "#c79bff"]
const wheel_radius = 0.09

// Draws the boards that are in one place, since the places are in different layers of the scene.
pub fn draw(pen: Pen, trip: Trip, motion: Motion, place: Place) {
  for id in from_the_back(trip.rig.boards, place) {
    board = trip.rig.boards[id]
    at = motion.drawn_spot(trip, id)
    wobble = if trip.grip == some(id) { 0.05 * (30.0 * motion.clock).sin() } else { 0.0 }
    angle = if place == :held {
      carried_angle
    } else {
      slope_beside_piano(trip, board.offset) + wobble
    }

    pen.placed(at, angle: angle, size: if place == :held { carried_size } else { 1.0 }, () => {
      if place == :loose { pen.oval("#00000030", 0.0, 0.0, 0.46, 0.06) }
      draw_wheels(pen, 4.0 * (trip.rig.distance + board.offset))
      draw_deck(pen, deck_colors[id])
      if board.is_wet { draw_drips(pen, motion.clock) }
    })
  }
}

fn draw_deck(pen: Pen, color: Str) {
  (tip, y) = (board_length / 2.0 - 0.03, 0.06 - board_height)
  deck = [(-tip, y - 0.045), (0.1 - tip, y), (tip - 0.1, y), (tip, y - 0.045)]
  pen.line(ink, 0.15, deck)
  pen.line(color, 0.1, deck)
}

fn draw_wheels(pen: Pen, turn: F64) {
  for x in [-0.23, 0.23] {
    pen.disc(ink, x, -wheel_radius, wheel_radius + 0.02)
    pen.disc(ivory, x, -wheel_radius, wheel_radius)
    pen.disc(ink, x + 0.04 * turn.cos(), 0.04 * turn.sin() - wheel_radius, 0.022)
  }
}

fn draw_drips(pen: Pen, clock: F64) {
  for x in [-0.38, 0.0, 0.38] {
    fall = (2.0 * clock + x).floor_mod(1.0)
    pen.oval("#c4ecff", x, 0.24 * fall - 0.17, 0.035, 0.055)
  }
}
