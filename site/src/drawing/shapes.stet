// The few shapes that every picture is made of.
import ./camera { Camera, Face, Point, Solid }

pub type Paint = carton | kraft | turned | wood | steel | dark | cab | alarm

pub view Cuboid(camera: Camera, solid: Solid, paint: Paint) {
  for face in Face.all {
    (width, height) = face_size(solid, face)
    <rect
      class="face {face.name} paint-{paint.name}"
      transform={camera.onto(solid, face)}
      width={width}
      height={height}
    />
  }
}

// The dashed edges of something that isn't there.
pub view Outline(camera: Camera, solid: Solid) {
  for face in Face.all {
    (width, height) = face_size(solid, face)
    <rect class="outline" transform={camera.onto(solid, face)} width={width} height={height}/>
  }
}

fn face_size(solid: Solid, face: Face) -> (F64, F64) {
  match face {
    :top => (solid.length, solid.width)
    :front => (solid.length, solid.height)
    :side => (solid.width, solid.height)
  }
}

// Where a label sits, from the point that it names.
pub table Placement | x: F64 | y: F64 {
  below             | 0.0    | 12.0
  left              | -10.0  | 0.0
  right             | 12.0   | 0.0
  below_left        | -4.0   | 8.0
  below_right       | 6.0    | 6.0
}

pub view Label(camera: Camera, at: Point, placement: Placement, text: Str) {
  (x, y) = camera.project(at)

  <text class="label {placement.name}" x={x + placement.x} y={y + placement.y}>{text}</text>
}

// A dimension line, with a dot at each end and a label at its middle.
pub view Measure(
  camera: Camera,
  from: Point,
  to: Point,
  placement: Placement,
  text: Str,
  is_active: Bool = false,
) {
  (x1, y1) = camera.project(from)
  (x2, y2) = camera.project(to)
  middle = Point { x: (from.x + to.x) / 2.0, y: (from.y + to.y) / 2.0, z: (from.z + to.z) / 2.0 }

  <g class="measure" class.active={is_active}>
    <line x1={x1} y1={y1} x2={x2} y2={y2}/>
    <circle cx={x1} cy={y1} r="2.5"/>
    <circle cx={x2} cy={y2} r="2.5"/>
    <Label camera={camera} at={middle} placement={placement} text={text}/>
  </g>
}

// Drops a piece into place when it first appears. The first of `count` is there from the start,
// since it's what the previous scene showed.
pub view Arriving(index: Int, count: Int, children: view()) {
  <g class.arriving={index > 0} style.animation-delay="{600 * index / count}ms">children()</g>
}
