// Reads the picture back: it finds each box on the screen, and works out where that stands in the
// world, in millimeters.
import test_tabs { BoundingBox, BrowserTab, css }
import ./camera { Camera, Point, Solid, picture_height, picture_width }

// The picture's numbers are rounded, so lengths within `slack` millimeters count as the same.
pub data Survey { tab: BrowserTab, camera: Camera, slack: F64 }

// The boxes that are drawn with these faces. A picture can't show whether a box is higher or
// farther back, so each is taken to stand at the height `z`. One that doesn't will seem out of
// place.
pub fn Survey.solids(self, faces: Str, z: F64) -> List<Solid> { @stacked_solids(faces, _ => z) }

// The same, where the height that a box stands at depends on how many were drawn before it.
pub fn Survey.stacked_solids(self, faces: Str, z_of: fn(Int) -> F64) -> List<Solid> {
  lens = @lens()
  var solids = List<Solid>()
  for box in @tab.bounding_boxes(css("#picture {faces}")).chunks(3) {
    (top, front, side, z) = (box[0], box[1], box[2], z_of(solids.size))
    (length, width) = (front.width / lens.x.right, -side.width / lens.y.right)
    height = (bottom_of(top) - bottom_of(front)) / lens.z.down
    near_foot = lens.point_at(side.x, bottom_of(side), z)
    solids.push(Solid { x: near_foot.x - length, y: near_foot.y - width, z, length, width, height })
  }

  solids
}

// From straight above, only the tops of the boxes show.
pub fn Survey.floor_plan(self, tops: Str) -> List<Solid> {
  lens = @lens()
  @tab.bounding_boxes(css("#picture {tops}")).map(top => {
    Point { x, y, .. } = lens.point_at(top.x, top.y, 0.0)
    Solid { x, y, length: top.width / lens.x.right, width: top.height / lens.y.down, height: 0.0 }
  })
}

// What's in a print can't be measured, so this gives where its middle stands, at the height that
// `z_of` gives for each.
pub fn Survey.middles(self, prints: Str, z_of: fn(Int) -> F64) -> List<Point> {
  lens = @lens()
  var points = List<Point>()
  for i, box in @tab.bounding_boxes(css("#picture {prints}")) {
    points.push(lens.point_at(box.x + box.width / 2.0, box.y + box.height / 2.0, z_of(i)))
  }

  points
}

data Pixels { right: F64, down: F64 }

// Where the world's origin is on the screen, and how far a millimeter along each axis goes.
data Lens { origin: Pixels, x: Pixels, y: Pixels, z: Pixels }

fn Survey.lens(self) -> Lens {
  frame = @tab.bounding_box(css("#picture"))
  zoom = min(frame.width / picture_width, frame.height / picture_height)
  zoomed = Camera { ..@camera, scale: @camera.scale * zoom }
  (right, down) = zoomed.project(Point {})
  steps = [Point { x: 1.0 }, Point { y: 1.0 }, Point { z: 1.0 }].map(step => {
    (rightward, downward) = zoomed.project(step)
    Pixels { right: rightward - right, down: downward - down }
  })

  origin = Pixels {
    right: frame.x + frame.width / 2.0 + right,
    down: frame.y + frame.height / 2.0 + down,
  }

  Lens { origin, x: steps[0], y: steps[1], z: steps[2] }
}

// The point at the height `z` that shows at this pixel.
fn Lens.point_at(self, pixel_x: F64, pixel_y: F64, z: F64) -> Point {
  (right, down) = (pixel_x - @origin.right, pixel_y - @origin.down - z * @z.down)
  determinant = @x.right * @y.down - @y.right * @x.down
  Point {
    x: (right * @y.down - down * @y.right) / determinant,
    y: (down * @x.right - right * @x.down) / determinant,
    z,
  }
}

fn bottom_of(box: BoundingBox) -> F64 { box.y + box.height }

pub fn Survey.is_near(self, a: F64, b: F64) -> Bool { (a - b).abs() <= @slack }

// Whether `solid` is this long and this wide, whichever way round it stands.
pub fn Survey.has_footprint(self, solid: Solid, length: F64, width: F64) -> Bool {
  @is_near(max(solid.length, solid.width), max(length, width))
    and @is_near(min(solid.length, solid.width), min(length, width))
}

// Expects that no piece hangs over an edge of `floor`, and that each is wholly to the right or in
// front of every piece that was drawn before it. So none overlaps another, or is painted over one
// that should hide it.
pub fn Survey.expect_packed(self, pieces: [Solid], floor: Solid) {
  for i, piece in pieces {
    expect floor.x <= piece.x + @slack and piece.right() <= floor.right() + @slack
    expect floor.y <= piece.y + @slack and piece.front() <= floor.front() + @slack
    for other in pieces[..i] {
      expect other.right() <= piece.x + @slack or other.front() <= piece.y + @slack
    }
  }
}
