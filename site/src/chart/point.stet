// A position or an offset in a drawing, with y pointing down.
pub data Point { x: F64 = 0.0, y: F64 = 0.0 }
pub Point is vector

pub fn Point.new(x: F64, y: F64) -> Point { Point { x, y } }

pub fn Point.length(self) -> F64 { (@x * @x + @y * @y).sqrt() }

pub fn Point.toward(self, other: Point, share: F64) -> Point { self + (other - self) * share }

// A positive angle turns clockwise on the screen.
pub fn Point.turned(self, radians: F64) -> Point {
  (sine, cosine) = (radians.sin(), radians.cos())
  Point(@x * cosine - @y * sine, @x * sine + @y * cosine)
}

// The point as it's written in a path or a transform.
pub fn Point.svg(self) -> Text { "{@x.to_fixed(1)} {@y.to_fixed(1)}" }

pub fn mix(from: F64, to: F64, share: F64) -> F64 { from + (to - from) * share }

// Goes from 0 to 1 as `progress` does, but starts and stops gently.
pub fn ease(progress: F64) -> F64 { progress * progress * (3.0 - 2.0 * progress) }
