// Reads the picture back: it finds each box on the screen, and works out where that stands in the
// world, in millimeters.
import test_tabs { BoundingBox, BrowserTab, css }
import ./camera { Camera, Point, Solid, picture_height, picture_width }

// The picture's numbers are rounded, so lengths within `slack` millimeters count as the same.
pub data Survey { tab: BrowserTab, camera: Camera, slack: F64 }

// The boxes that are drawn with these faces. A picture can't show whether a box is higher or farther
// back, so each is taken to stand at the height `z`. One that doesn't will seem out of place.
pub fn Survey.solids(self, faces: Str, z: F64) -> List<Solid> {
  frame = @tab.bounding_box(css("#picture"))
  zoom = min(frame.width / picture_width, frame.height / picture_height)
  (origin_x, origin_y) = @camera.project(Point { z })
  (x_rightward, x_downward) = @pixels_per_mm(Point { x: 1.0 }, zoom)
  (y_rightward, y_downward) = @pixels_per_mm(Point { y: 1.0 }, zoom)
  (_, z_downward) = @pixels_per_mm(Point { z: 1.0 }, zoom)
  determinant = x_rightward * y_downward - y_rightward * x_downward

  var solids = List<Solid>()
  for box in @tab.bounding_boxes(css("#picture {faces}")).chunks(3) {
    (top, front, side) = (box[0], box[1], box[2])
    (length, width) = (front.width / x_rightward, -side.width / y_rightward)

    // This is the foot of the edge that's nearest to the reader.
    across = side.x - (frame.x + frame.width / 2.0 + origin_x * zoom)
    down = bottom_of(side) - (frame.y + frame.height / 2.0 + origin_y * zoom)
    solids.push(Solid {
      x: (across * y_downward - down * y_rightward) / determinant - length,
      y: (down * x_rightward - across * x_downward) / determinant - width,
      z,
      length,
      width,
      height: (bottom_of(top) - bottom_of(front)) / z_downward,
    })
  }

  solids
}

fn Survey.pixels_per_mm(self, step: Point, zoom: F64) -> (F64, F64) {
  (x, y) = Camera { ..@camera, target: Point {} }.project(step)
  (x * zoom, y * zoom)
}

fn bottom_of(box: BoundingBox) -> F64 { box.y + box.height }

pub fn Survey.is_near(self, a: F64, b: F64) -> Bool { (a - b).abs() <= @slack }

// Whether `solid` is this long and this wide, whichever way round it stands.
pub fn Survey.has_footprint(self, solid: Solid, length: F64, width: F64) -> Bool {
  @is_near(max(solid.length, solid.width), max(length, width))
    and @is_near(min(solid.length, solid.width), min(length, width))
}

// Expects that no piece overlaps another, or hangs over an edge of `floor`.
pub fn Survey.expect_packed(self, pieces: [Solid], floor: Solid) {
  for i, piece in pieces {
    expect floor.x <= piece.x + @slack and piece.right() <= floor.right() + @slack
    expect floor.y <= piece.y + @slack and piece.front() <= floor.front() + @slack
    for other in pieces[..i] {
      shared_length = min(piece.right(), other.right()) - max(piece.x, other.x)
      shared_width = min(piece.front(), other.front()) - max(piece.y, other.y)
      expect min(shared_length, shared_width) <= @slack
    }
  }
}
