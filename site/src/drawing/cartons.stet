// Pictures of the carton.
import ../rules/carton { Carton, Side }
import ../rules/cases { Cereal }
import ../rules/shipment { Shipment }
import ../words
import ./camera { Camera, Point, Solid }
import ./shapes { Cuboid, Measure, Outline, Placement }

pub fn solid_of(box: Carton) -> Solid {
  Solid {
    length: F64(box.width) / 10.0,
    width: F64(box.depth) / 10.0,
    height: F64(box.height) / 10.0,
  }
}

pub view CartonScene(camera: Camera, shipment: Shipment) {
  box = shipment.resize.carton()

  <PrintedCarton camera={camera} solid={solid_of(box)} cereal={shipment.terms.cereal}/>
  if box != carton.today {
    <Outline camera={camera} solid={solid_of(carton.today)}/>
  }
  for side in Side.all {
    (from, to, placement) = dimension_line(solid_of(box), side)
    <Measure
      camera={camera}
      from={from}
      to={to}
      placement={placement}
      text={words.tenths_as_mm(box.along(side))}
      is_active={side == shipment.resize.side}
    />
  }
}

fn dimension_line(solid: Solid, side: Side) -> (Point, Point, Placement) {
  gap = 18.0
  (right, front) = (solid.right(), solid.front())
  match side {
    :width => (Point { y: front, z: -gap }, Point { x: right, y: front, z: -gap }, :below)
    :depth => (Point { x: right + gap }, Point { x: right + gap, y: front }, :right)
    :height => (Point { x: -gap, y: front }, Point { x: -gap, y: front, z: solid.top() }, :left)
  }
}

view PrintedCarton(camera: Camera, solid: Solid, cereal: Cereal) {
  <g class="carton">
    <Cuboid camera={camera} solid={solid} paint={:carton}/>
    <g transform="{camera.onto(solid, :front)} scale({solid.length / 200.0} {solid.height / 280.0})">
      <Artwork cereal={cereal}/>
    </g>
  </g>
}

// The carton's front is designed at 200 by 280, and stretched to fit.
view Artwork(cereal: Cereal) {
  <path
    class="rays"
    d="M100 200 1 190V150ZM100 200 1 108V48ZM100 200 24 1H62ZM100 200 86 1H114ZM100 200 138 1H176ZM100 200 199 48V108ZM100 200 199 150V190Z"
  />
  <path class="cloth" d="M0 232Q100 214 200 232V280H0Z"/>
  <text class="maker" x="100" y="44">"EARLY BIRD"</text>
  <text class="product" x="100" y="88">{cereal.label}</text>
  <circle class="sun" cx="100" cy="178" r="62"/>
  <ellipse class="milk" cx="100" cy="190" rx="74" ry="15"/>
  for i, (x, y) in flakes key i {
    <ellipse
      class="flake"
      rx="13"
      ry="8.5"
      transform="translate({x} {y}) rotate({i * 67 % 90 - 45})"
    />
  }
  <path class="bowl" d="M26 190Q100 216 174 190Q168 242 126 252V259H74V252Q32 242 26 190Z"/>
  <path class="stripe" d="M34 212Q100 238 166 212"/>
}

const flakes = [
  (100, 160), (82, 170), (119, 169), (64, 180), (101, 178), (137, 180), (48, 191), (80, 188),
  (120, 188), (153, 191), (66, 197), (100, 196), (135, 197),
]
