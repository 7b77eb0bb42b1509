// A client's box can put thousands of pieces in one picture, which is too many to redraw as she
// drags. So where a layer, a pallet or a truck repeats that much, it's drawn once and stamped.
import ../rules/shipment { Shipment }
import ./camera { Camera, Point, Solid }

// Our own box never has enough pieces on a pallet or a truck to need it.
pub fn is_crowded(shipment: Shipment, pieces: Int, most: Int) -> Bool {
  shipment.resize.product != :ours and pieces > most
}

// A picture may have several stamps at once.
pub type Ink = layer | todays_layer | straight_pallet | turned_pallet | truck | extra_truck

// Its children are drawn out of sight, and have to lie within `bounds`.
pub view Stamp(ink: Ink, camera: Camera, bounds: Solid, children: view()) {
  (left, top, right, bottom) = edges(camera, bounds)

  // A browser paints a pattern's shapes again for each print. So the prints use a second pattern,
  // whose only shape is one print of the first.
  <pattern id="original-{Int(ink)}" width="1" height="1">
    <g transform="translate({-left} {-top})">children()</g>
  </pattern>
  <pattern id="stamp-{Int(ink)}" width="1" height="1">
    <rect fill="url(#original-{Int(ink)})" width={right - left} height={bottom - top}/>
  </pattern>
}

// There's no perspective, so a print is true wherever its bounds are moved to.
pub view Print(ink: Ink, camera: Camera, bounds: Solid) {
  (left, top, right, bottom) = edges(camera, bounds)

  <rect
    class="print"
    fill="url(#stamp-{Int(ink)})"
    x={left}
    y={top}
    width={right - left}
    height={bottom - top}
  />
}

// A print is made of pixels, so it's a little blurred. A copy is painted afresh from the original's
// shapes, which is sharp but only quick for a few copies. It's a marker, since a `use` would have
// the browser build and style all those shapes again for each copy.
pub view Original(ink: Ink, camera: Camera, zoom: F64, children: view()) {
  (x, y) = camera.project(Point {})

  // Chromium only works out how thick a marker's lines are when the marker itself changes. So its
  // width, which clips nothing, follows the picture's zoom, and stamps.css follows its size.
  <marker
    id="shapes-{Int(ink)}"
    markerWidth={zoom}
    markerUnits="userSpaceOnUse"
    overflow="visible"
    refX={x}
    refY={y}
  >
    children()
  </marker>
}

pub view Copy(ink: Ink, camera: Camera) {
  (x, y) = camera.project(Point {})

  <path class="copy" marker-start="url(#shapes-{Int(ink)})" d="M{x} {y}h1"/>
}

// The margin leaves room for the lines around the outermost faces.
fn edges(camera: Camera, bounds: Solid) -> (F64, F64, F64, F64) {
  (x, y) = camera.project(bounds.middle())
  (half_width, half_height) = camera.half_size(bounds)
  (across, down) = (half_width + 3.0, half_height + 3.0)
  (x - across, y - down, x + across, y + down)
}
