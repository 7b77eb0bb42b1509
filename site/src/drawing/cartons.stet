// Pictures of the carton.
import unicode
import ../rules/carton { Carton, Side }
import ../rules/cases { Case, Cereal }
import ../rules/shipment { Shipment }
import ../rules/staircase { Staircase }
import ../words
import ./camera { Camera, Point, Solid, framing, framing_with_labels }
import ./shapes { Arriving, Cuboid, Measure, Outline, Placement }

pub fn solid_of(box: Carton) -> Solid {
  Solid {
    length: F64(box.width) / 10.0,
    width: F64(box.depth) / 10.0,
    height: F64(box.height) / 10.0,
  }
}

// How far a dimension line stands from what it measures.
const gap = 18.0

// The camera leaves room for every size on the chart. If it framed only the reader's, it would zoom
// away her change of size.
pub fn carton_camera(stairs: Staircase) -> Camera {
  // A client's box may have any shape, so its frame is worked out, with room for labels all around.
  // Ours is known, so it has a closer frame, set by hand, which holds still when the side changes.
  if stairs.product == :ours {
    return framing(Solid { z: -40.0, length: 200.0, width: 50.0, height: 385.0 }, 28.0, 14.0)
  }

  room = room_for(stairs.steps.map(step => solid_of(step.resize.carton())))
  framing_with_labels(with_dimension_lines(room), 28.0, 14.0)
}

fn room_for(solids: [Solid]) -> Solid {
  var room = Solid { length: 0.0, width: 0.0, height: 0.0 }
  for solid in solids {
    room.length = max(room.length, solid.length)
    room.width = max(room.width, solid.width)
    room.height = max(room.height, solid.height)
  }

  room
}

fn with_dimension_lines(room: Solid) -> Solid {
  Solid { ..room, x: -gap, z: -gap, length: room.length + 2.0 * gap, height: room.height + gap }
}

pub view CartonScene(camera: Camera, shipment: Shipment) {
  (box, today) = (shipment.resize.carton(), shipment.resize.product.today())

  <PrintedCarton camera={camera} solid={solid_of(box)} shipment={shipment}/>
  if box != today {
    <Outline camera={camera} solid={solid_of(today)}/>
  }
  for side in Side.all {
    (from, to, placement) = dimension_line(solid_of(box), side)
    <Measure
      camera={camera}
      from={from}
      to={to}
      placement={placement}
      text={words.tenths_as_mm(box.along(side))}
      is_active={side == shipment.resize.side}
    />
  }
  <Handle camera={camera} solid={solid_of(box)} side={shipment.resize.side}/>
}

// The whole picture can be dragged, and this is only the invitation.
view Handle(camera: Camera, solid: Solid, side: Side) {
  (x, y) = camera.project(match side {
    :width => Point { x: solid.right(), y: solid.front(), z: solid.height / 2.0 }
    :depth => Point { x: solid.right(), z: solid.height / 2.0 }
    :height => Point { x: solid.length / 2.0, y: solid.front(), z: solid.top() }
  })

  <g class="handle" transform="translate({x} {y}) rotate({if side == :height { 90 } else { 0 }})">
    <circle r="21"/>
    <path d="M-4-7V7L-13 0ZM4-7V7L13 0Z"/>
  </g>
}

pub fn case_camera(stairs: Staircase) -> Camera {
  room = room_for(stairs.steps.map(step => outside_of(step.case)))

  // Our cases are narrow enough to leave their labels room, so the camera can come closer than it
  // does for a client's, which may be wide and low.
  if stairs.product == :ours { return framing(Solid { ..room, z: -25.0 }, 34.0, 27.0) }
  framing_with_labels(with_dimension_lines(room), 34.0, 27.0)
}

fn outside_of(case: Case) -> Solid {
  Solid { length: F64(case.length), width: F64(case.width), height: F64(case.height) }
}

// The two near walls are cut down, to show the cartons.
pub view CaseScene(camera: Camera, shipment: Shipment) {
  (pack, case, wall) = (shipment.packing(), shipment.case, F64(cases.wall))
  box = solid_of(shipment.resize.carton())
  whole = outside_of(case)
  tray = Solid { ..whole, height: 55.0 }

  <Cuboid camera={camera} solid={Solid { ..whole, height: wall }} paint={:kraft}/>
  <Cuboid camera={camera} solid={Solid { ..whole, length: wall }} paint={:kraft}/>
  <Cuboid camera={camera} solid={Solid { ..whole, width: wall }} paint={:kraft}/>
  for i in 0..pack.count() {
    x = wall + F64(i % pack.across) * box.length
    y = wall + F64(i / pack.across) * box.width
    <Arriving index={i} count={pack.count()}>
      <PrintedCarton camera={camera} solid={Solid { ..box, x, y, z: wall }} shipment={shipment}/>
    </Arriving>
  }
  <Cuboid
    camera={camera}
    solid={Solid { ..tray, x: tray.length - wall, length: wall }}
    paint={:kraft}
  />
  <Cuboid
    camera={camera}
    solid={Solid { ..tray, y: tray.width - wall, width: wall }}
    paint={:kraft}
  />
  for side in Side.all {
    (from, to, placement) = dimension_line(whole, side)
    size = match side {
      :width => case.length
      :depth => case.width
      :height => case.height
    }
    <Measure
      camera={camera}
      from={from}
      to={to}
      placement={placement}
      text={words.mm(size)}
      is_active={side == shipment.resize.side}
    />
  }
}

fn dimension_line(solid: Solid, side: Side) -> (Point, Point, Placement) {
  (right, front) = (solid.right(), solid.front())
  match side {
    :width => (Point { y: front, z: -gap }, Point { x: right, y: front, z: -gap }, :below_left)
    :depth => (Point { x: right + gap }, Point { x: right + gap, y: front }, :below_right)
    :height => (Point { x: -gap, y: front }, Point { x: -gap, y: front, z: solid.top() }, :left)
  }
}

view PrintedCarton(camera: Camera, solid: Solid, shipment: Shipment) {
  <g class="carton">
    <Cuboid camera={camera} solid={solid} paint={:carton}/>
    <g transform="{camera.onto(solid, :front)} scale({solid.length / 200.0} {solid.height / 280.0})">
      <Backdrop/>
      match shipment.resize.product {
        :ours => <OurBrand cereal={shipment.terms.cereal}/>
        :own(box) => <OwnName name={box.name}/>
      }
    </g>
  </g>
}

// The carton's front is designed at 200 by 280, and stretched to fit.
view Backdrop() {
  <path
    class="rays"
    d="M100 200 1 190V150ZM100 200 1 108V48ZM100 200 24 1H62ZM100 200 86 1H114ZM100 200 138 1H176ZM100 200 199 48V108ZM100 200 199 150V190Z"
  />
  <path class="cloth" d="M0 232Q100 214 200 232V280H0Z"/>
}

// The name is set to a known length, so that it fits whatever its letters are.
view OwnName(name: Str) {
  columns = F64(max(unicode.display_width(name), 1))
  size = min(46.0, 380.0 / columns)

  <circle class="sun" cx="100" cy="178" r="62"/>
  <text
    class="product"
    x="100"
    y="78"
    style.font-size="{size}px"
    textLength={min(176.0, 0.55 * size * columns)}
    lengthAdjust="spacingAndGlyphs"
  >
    {name}
  </text>
}

view OurBrand(cereal: Cereal) {
  <text class="maker" x="100" y="44">"EARLY BIRD"</text>
  <text class="product" x="100" y="88">{cereal.label}</text>
  <circle class="sun" cx="100" cy="178" r="62"/>
  <ellipse class="milk" cx="100" cy="190" rx="74" ry="15"/>
  for i, (x, y) in flakes key i {
    <ellipse
      class="flake"
      rx="13"
      ry="8.5"
      transform="translate({x} {y}) rotate({i * 67 % 90 - 45})"
    />
  }
  <path class="bowl" d="M26 190Q100 216 174 190Q168 242 126 252V259H74V252Q32 242 26 190Z"/>
  <path class="stripe" d="M34 212Q100 238 166 212"/>
}

const flakes = [
  (100, 160), (82, 170), (119, 169), (64, 180), (101, 178), (137, 180), (48, 191), (80, 188),
  (120, 188), (153, 191), (66, 197), (100, 196), (135, 197),
]
