// Puts a layer, a pallet or a truck in a picture many times over, by the method that methods.stet
// has chosen. A scene has one Original of it, and a Repeat in each place where it stands.
import ./camera { Camera, Point, Solid }
import ./methods { Method }

// Tells a picture's originals apart, since it may have several at once.
pub type Ink = layer | todays_layer | straight_pallet | turned_pallet | truck | extra_truck

// Its children are drawn out of sight, if the method needs that, and have to lie within `bounds`.
// Copies need to be told of any `zoom` that the picture is under.
pub view Original(
  method: Method,
  ink: Ink,
  camera: Camera,
  bounds: Solid,
  zoom: F64 = 1.0,
  children: view(),
) {
  match method {
    :drawn => {}
    :copied => <Marker ink={ink} camera={camera} zoom={zoom}>children()</Marker>
    :stamped => <Stamp ink={ink} camera={camera} bounds={bounds}>children()</Stamp>
  }
}

// Draws its children, or else shows the original in their place.
pub view Repeat(method: Method, ink: Ink, camera: Camera, bounds: Solid, children: view()) {
  match method {
    :drawn => children()
    :copied => <Copy ink={ink} camera={camera}/>
    :stamped => <Print ink={ink} camera={camera} bounds={bounds}/>
  }
}

view Stamp(ink: Ink, camera: Camera, bounds: Solid, children: view()) {
  (left, top, right, bottom) = edges(camera, bounds)

  // A browser paints a pattern's shapes again for each print. So the prints use a second pattern,
  // whose only shape is one print of the first.
  <pattern id="original-{Int(ink)}" width="1" height="1">
    <g transform="translate({-left} {-top})">children()</g>
  </pattern>
  <pattern id="stamp-{Int(ink)}" width="1" height="1">
    <rect fill="url(#original-{Int(ink)})" width={right - left} height={bottom - top}/>
  </pattern>
}

// There's no perspective, so a print is true wherever its bounds are moved to.
view Print(ink: Ink, camera: Camera, bounds: Solid) {
  (left, top, right, bottom) = edges(camera, bounds)

  <rect
    class="print"
    fill="url(#stamp-{Int(ink)})"
    x={left}
    y={top}
    width={right - left}
    height={bottom - top}
  />
}

// A copy is painted afresh from a marker's shapes. A `use` would have the browser build and style
// all those shapes again for each copy.
view Marker(ink: Ink, camera: Camera, zoom: F64, children: view()) {
  (x, y) = camera.project(Point {})

  // Chromium only works out how thick a marker's lines are when the marker itself changes. So its
  // width, which clips nothing, follows the picture's zoom, and repeats.css follows its size.
  <marker
    id="shapes-{Int(ink)}"
    markerWidth={zoom}
    markerUnits="userSpaceOnUse"
    overflow="visible"
    refX={x}
    refY={y}
  >
    children()
  </marker>
}

view Copy(ink: Ink, camera: Camera) {
  (x, y) = camera.project(Point {})

  <path class="copy" marker-start="url(#shapes-{Int(ink)})" d="M{x} {y}h1"/>
}

// The margin leaves room for the lines around the outermost faces.
fn edges(camera: Camera, bounds: Solid) -> (F64, F64, F64, F64) {
  (x, y) = camera.project(bounds.middle())
  (half_width, half_height) = camera.half_size(bounds)
  (across, down) = (half_width + 3.0, half_height + 3.0)
  (x - across, y - down, x + across, y + down)
}
