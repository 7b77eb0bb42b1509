// Checks on where things lie in the window, in pixels.
import test_tabs { BoundingBox }

pub fn expect_inside(part: BoundingBox, frame: BoundingBox) {
  expect frame.x <= part.x and part.x + part.width <= frame.x + frame.width
  expect frame.y <= part.y and part.y + part.height <= frame.y + frame.height
}

// The parts all lie inside the frame, apart from each other. Where neighbors touch, `rim` is the
// pixels to leave out all around each of them.
pub fn expect_apart_inside(parts: [BoundingBox], frame: BoundingBox, rim: F64 = 0.0) {
  cores = parts.map(part => inset(part, rim))
  for i, core in cores {
    expect_inside(core, frame)
    expect not cores[..i].any(other => other.overlaps(core))
  }
}

fn inset(box: BoundingBox, rim: F64) -> BoundingBox {
  BoundingBox {
    x: box.x + rim,
    y: box.y + rim,
    width: box.width - 2.0 * rim,
    height: box.height - 2.0 * rim,
  }
}
