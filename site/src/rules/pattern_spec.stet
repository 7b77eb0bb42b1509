// What each pattern should hold, worked out from sizes alone. The claims in patterns.stet judge the
// search by this, so it mustn't call the search or its helpers.
import ./layout { Footprint, Layout }
import ./patterns { Hole, Pattern }

// How many pieces fit in a rectangle, all facing the same way.
pub spec fn fit(length: Int, width: Int, piece: Footprint, is_turned: Bool) -> Int {
  if is_turned {
    (length / piece.width) * (width / piece.length)
  } else {
    (length / piece.length) * (width / piece.width)
  }
}

// The pieces in each block, when a floor is cut in two and those beyond the cut are turned.
pub spec fn split_at_x(floor: Footprint, piece: Footprint, x: Int) -> [Int] {
  [fit(x, floor.width, piece, false), fit(floor.length - x, floor.width, piece, true)]
}

pub spec fn split_at_y(floor: Footprint, piece: Footprint, y: Int) -> [Int] {
  [fit(floor.length, y, piece, false), fit(floor.length, floor.width - y, piece, true)]
}

// The same when a plain block goes up to the first cut, and the rest is cut the other way into a
// straight block and a turned one. A mirror image has blocks of the same sizes.
pub spec fn three_at_x(
  floor: Footprint,
  piece: Footprint,
  x: Int,
  y: Int,
  is_turned: Bool,
) -> [Int] {
  [
    fit(x, floor.width, piece, is_turned),
    fit(floor.length - x, y, piece, false),
    fit(floor.length - x, floor.width - y, piece, true),
  ]
}

pub spec fn three_at_y(
  floor: Footprint,
  piece: Footprint,
  x: Int,
  y: Int,
  is_turned: Bool,
) -> [Int] {
  [
    fit(floor.length, y, piece, is_turned),
    fit(x, floor.width - y, piece, false),
    fit(floor.length - x, floor.width - y, piece, true),
  ]
}

// The pieces in each block of a pinwheel.
pub spec fn arms(floor: Footprint, piece: Footprint, hole: Hole, is_turned: Bool) -> [Int] {
  [
    fit(hole.right, hole.top, piece, is_turned),
    fit(floor.length - hole.right, hole.bottom, piece, not is_turned),
    fit(floor.length - hole.left, floor.width - hole.bottom, piece, is_turned),
    fit(hole.left, floor.width - hole.top, piece, not is_turned),
  ]
}

// Each edge of the hole is a whole number of pieces from the floor's top or left.
pub spec fn is_flush(floor: Footprint, piece: Footprint, hole: Hole, is_turned: Bool) -> Bool {
  (far, near) = if is_turned { (piece.width, piece.length) } else { (piece.length, piece.width) }
  0 < hole.left <= hole.right <= floor.length
    and 0 < hole.top <= hole.bottom <= floor.width
    and hole.right % far == 0
    and hole.bottom % far == 0
    and hole.left % near == 0
    and hole.top % near == 0
}

// Blocks only make a mixed pattern if each of them holds something.
pub spec fn are_all_used(blocks: [Int]) -> Bool {
  every count in blocks { count > 0 }
}

pub spec fn exceeds(blocks: [Int], most: Int) -> Bool {
  are_all_used(blocks) and blocks.sum() > most
}

pub spec fn no_split_exceeds(most: Int, floor: Footprint, piece: Footprint) -> Bool {
  (every x in 0..=floor.length { not exceeds(split_at_x(floor, piece, x), most) })
    and (every y in 0..=floor.width { not exceeds(split_at_y(floor, piece, y), most) })
}

pub spec fn no_three_exceed(most: Int, floor: Footprint, piece: Footprint) -> Bool {
  every x in 0..=floor.length {
    every y in 0..=floor.width {
      every is_turned: Bool {
        not exceeds(three_at_x(floor, piece, x, y, is_turned), most)
          and not exceeds(three_at_y(floor, piece, x, y, is_turned), most)
      }
    }
  }
}

pub spec fn no_pinwheel_exceeds(most: Int, floor: Footprint, piece: Footprint) -> Bool {
  every hole: Hole {
    every is_turned: Bool {
      if is_flush(floor, piece, hole, is_turned) {
        not exceeds(arms(floor, piece, hole, is_turned), most)
      }
    }
  }
}

pub spec fn has_pattern(layout: Layout, pattern: Pattern) -> Bool {
  turns = layout.blocks.map(block => block.is_turned)
  match pattern {
    :straight => turns == [false]
    :turned => turns == [true]
    :two_blocks => turns == [false, true]
    :three_blocks => turns == [false, false, true] or turns == [true, false, true]
    :pinwheel => turns == [false, true, false, true] or turns == [true, false, true, false]
  }
}
