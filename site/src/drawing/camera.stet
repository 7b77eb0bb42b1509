// Every picture is of one world, measured in millimeters, and seen without perspective.
import math { tau }

// The picture's own size. Its origin is in the middle.
pub const picture_width = 800.0
pub const picture_height = 510.0

// x runs to the right, y toward the reader, and z up.
pub data Point { x: F64 = 0.0, y: F64 = 0.0, z: F64 = 0.0 }

fn Point.minus(self, other: Point) -> Point {
  Point { x: @x - other.x, y: @y - other.y, z: @z - other.z }
}

// An upright box. Its length runs along x, and its width along y.
pub data Solid { x: F64 = 0.0, y: F64 = 0.0, z: F64 = 0.0, length: F64, width: F64, height: F64 }

pub fn Solid.right(self) -> F64 { @x + @length }
pub fn Solid.front(self) -> F64 { @y + @width }
pub fn Solid.top(self) -> F64 { @z + @height }

pub fn Solid.middle(self) -> Point {
  Point { x: @x + @length / 2.0, y: @y + @width / 2.0, z: @z + @height / 2.0 }
}

// The camera stays above, in front and to the right, so it only ever sees these faces.
pub type Face = top | front | side

// The angles are in degrees. With a yaw of 0 and a pitch of 90, the picture is a floor plan.
pub data Camera { target: Point, yaw: F64, pitch: F64, scale: F64 }

// Looks at the middle of `subject`, from near enough that it fills the picture but for a margin.
pub fn framing(subject: Solid, yaw: F64, pitch: F64) -> Camera {
  unscaled = Camera { target: subject.middle(), yaw, pitch, scale: 1.0 }
  (half_width, half_height) = unscaled.half_size(subject)
  scale = min(0.45 * picture_width / half_width, 0.45 * picture_height / half_height)
  Camera { ..unscaled, scale }
}

// The same, but far enough back for a phone's large labels on every side of `subject`.
pub fn framing_with_labels(subject: Solid, yaw: F64, pitch: F64) -> Camera {
  near = framing(subject, yaw, pitch)
  (half_width, half_height) = near.half_size(subject)
  share =
    min((picture_width / 2.0 - 160.0) / half_width, (picture_height / 2.0 - 40.0) / half_height)
  Camera { ..near, scale: near.scale * share }
}

// How far a solid reaches from its middle in the picture, sideways and upward.
pub fn Camera.half_size(self, solid: Solid) -> (F64, F64) {
  (x, y, z) = (solid.length / 2.0, solid.width / 2.0, solid.height / 2.0)
  (@direction(Point { x, y: -y }).0, @direction(Point { x, y, z: -z }).1)
}

// The same view, for drawing something whose own origin stands at `origin`.
pub fn Camera.relative_to(self, origin: Point) -> Camera {
  Camera { ..self, target: @target.minus(origin) }
}

pub fn Camera.project(self, point: Point) -> (F64, F64) { @direction(point.minus(@target)) }

fn Camera.direction(self, step: Point) -> (F64, F64) {
  (yaw, pitch) = (@yaw * tau / 360.0, @pitch * tau / 360.0)
  across = step.x * yaw.cos() - step.y * yaw.sin()
  nearer = step.x * yaw.sin() + step.y * yaw.cos()
  (across * @scale, (nearer * pitch.sin() - step.z * pitch.cos()) * @scale)
}

// An SVG transform under which a face is drawn flat, in millimeters from its top left corner.
pub fn Camera.onto(self, solid: Solid, face: Face) -> Text {
  z = solid.top()
  (corner, rightward, downward) = match face {
    :top => (Point { x: solid.x, y: solid.y, z }, Point { x: 1.0 }, Point { y: 1.0 })
    :front => (Point { x: solid.x, y: solid.front(), z }, Point { x: 1.0 }, Point { z: -1.0 })
    :side => (Point { x: solid.right(), y: solid.front(), z }, Point { y: -1.0 }, Point { z: -1.0 })
  }

  columns = [@direction(rightward), @direction(downward), @project(corner)]
  "matrix({columns.map(((x, y)) => "{x.to_fixed(5)} {y.to_fixed(5)}").join(" ")})"
}

// The camera part of the way to `goal`, where `progress` goes from 0 to 1. It zooms at a steady
// rate, and pans in step with how much it can see, so that a small subject stays in the picture.
pub fn Camera.toward(self, goal: Camera, progress: F64) -> Camera {
  scale = @scale * (goal.scale / @scale).pow(progress)
  widening = @scale / goal.scale - 1.0
  pan = if widening.abs() < 0.001 { progress } else { (@scale / scale - 1.0) / widening }
  target = Point {
    x: mix(@target.x, goal.target.x, pan),
    y: mix(@target.y, goal.target.y, pan),
    z: mix(@target.z, goal.target.z, pan),
  }

  Camera {
    target,
    yaw: mix(@yaw, goal.yaw, progress),
    pitch: mix(@pitch, goal.pitch, progress),
    scale,
  }
}

fn mix(from: F64, to: F64, share: F64) -> F64 { from + (to - from) * share }
