// Draws the effects' particles, each of which fades out at the end of its life.
import ../effects { Particle, lifetime }
import ../rules/point { Point }
import ./cars
import ./pen { Pen, ink, ivory, pick }

const confetti_colors = ["#ff6b81", "#ffd23f", "#3fd8e0", "#6ff0a0", "#c79bff"]

pub fn draw(pen: Pen, particles: [Particle]) {
  for particle in particles {
    pen.faded(3.0 * (1.0 - particle.age / lifetime(particle.debris)), () => {
      pen.placed(particle.at, angle: particle.spin * particle.age, () => draw_one(pen, particle))
    })
  }
}

fn draw_one(pen: Pen, particle: Particle) {
  match particle.debris {
    :key(is_black) => {
      pen.box(if is_black { ink } else { ivory }, -0.06, -0.22, 0.12, 0.44, radius: 0.02)
      pen.outline(ink, 0.02)
    }
    :door(at) => pen.placed(Point(0.5, 0.9), () => cars.draw_door(pen, cars.paint_at(at), 0.0))
    :spark => pen.box("#ffd23f", -0.1, -0.02, 0.2, 0.04)
    :smoke => pen.disc("#f3ece4a0", 0.0, 0.0, 0.08 + 0.35 * particle.age)
    :confetti(number) => pen.box(pick(confetti_colors, number, 0), -0.09, -0.05, 0.18, 0.1)
    :caption(words) =>
      pen.write(ivory, words, 0.0, 0.0, min(0.3 + 3.0 * particle.age, 0.55), halo: ink)
  }
}
