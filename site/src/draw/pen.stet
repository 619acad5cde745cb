// The few shapes that everything is drawn from.
import browser
import math { tau }
import ../rules/point { Point }

pub const ink = "#2b2233"
pub const ivory = "#fff8e7"

pub data Pen { context: CanvasRenderingContext2D }

pub fn Pen.box(self, color: Str, x: F64, y: F64, width: F64, height: F64, radius: F64 = 0.0) {
  @context.begin_path()
  @context.round_rect(x, y, width, height, radius)
  @fill(color)
}

pub fn Pen.disc(self, color: Str, x: F64, y: F64, radius: F64) {
  @oval(color, x, y, radius, radius)
}

pub fn Pen.oval(self, color: Str, x: F64, y: F64, radius_x: F64, radius_y: F64) {
  @context.begin_path()
  @context.ellipse(x, y, radius_x, radius_y, 0, 0, tau)
  @fill(color)
}

pub fn Pen.shape(self, color: Str, corners: [(F64, F64)]) {
  @trace(corners)
  @fill(color)
}

pub fn Pen.line(self, color: Str, width: F64, points: [(F64, F64)]) {
  @trace(points)
  @outline(color, width)
}

pub fn Pen.curve(self, color: Str, width: F64, from: (F64, F64), via: (F64, F64), to: (F64, F64)) {
  @trace([from])
  @context.quadratic_curve_to(via.0, via.1, to.0, to.1)
  @outline(color, width)
}

// Centers words on a point. They're set large and shrunk, since browsers round a tiny font size up.
pub fn Pen.write(self, color: Str, words: Str, x: F64, y: F64, height: F64, halo: Str? = none) {
  @placed(Point(x, y), size: height / 40.0, () => {
    @context.font = "bold 40px Georgia, serif"
    @context.text_align = :center
    @context.text_baseline = :middle
    if halo is some(edge) {
      @context.stroke_style = edge
      @context.line_width = 9
      @context.stroke_text(words, 0, 0)
    }

    @context.fill_style = color
    @context.fill_text(words, 0, 0)
  })
}

// Runs `draw` with the origin moved to `at`. A `facing` of -1 mirrors the drawing.
pub fn Pen.placed(
  self,
  at: Point,
  angle: F64 = 0.0,
  size: F64 = 1.0,
  facing: F64 = 1.0,
  draw: fn(),
) {
  @context.save()
  @context.translate(at.x, at.y)
  @context.rotate(angle)
  @context.scale(size * facing, size)
  draw()
  @context.restore()
}

pub fn Pen.faded(self, opacity: F64, draw: fn()) {
  @context.save()
  @context.global_alpha = opacity.clamp(0.0, 1.0)
  draw()
  @context.restore()
}

fn Pen.trace(self, points: [(F64, F64)]) {
  @context.begin_path()
  for (x, y) in points { @context.line_to(x, y) }
}

fn Pen.fill(self, color: Str) {
  @context.fill_style = color
  @context.fill()
}

// Draws a line around the shape that was drawn last.
pub fn Pen.outline(self, color: Str, width: F64) {
  @context.stroke_style = color
  @context.line_width = width
  @context.stroke()
}

// Gives a number from 0 up to 1 that looks random, but is the same in every frame.
pub fn noise(index: Int, salt: Int) -> F64 {
  var bits = u32.wrap(index) *% 0x9e3779b1 +% u32.wrap(salt) *% 0x85ebca6b
  bits = (bits ^ (bits >> 15)) *% 0x2c1b3c6d
  bits = (bits ^ (bits >> 12)) *% 0x297a2d39
  F64(bits >> 16) / 65536.0
}

pub fn pick(colors: [Str], index: Int, salt: Int) -> Str {
  colors[(noise(index, salt) * F64(colors.size)).floor().to_int_clamped()]
}
