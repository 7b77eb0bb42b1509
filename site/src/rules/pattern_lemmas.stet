// The proof that the layouts which are tried stand for all those in pattern_spec.stet.
import ./layout { Footprint, Layout }
import ./pattern_spec {
  are_all_used, arms, exceeds, fit, is_flush, no_pinwheel_exceeds, no_split_exceeds, split_at_x,
  split_at_y,
}
import ./patterns { Hole }

spec fn includes(layouts: [Layout], blocks: [Int]) -> Bool {
  if are_all_used(blocks) {
    any layout in layouts { layout.block_counts() == blocks }
  }
}

// The search only cuts a floor where a line of straight pieces ends.
pub spec fn has_every_split(layouts: [Layout], floor: Footprint, piece: Footprint) -> Bool {
  (every x in 1..=floor.length {
    if x % piece.length == 0 { includes(layouts, split_at_x(floor, piece, x)) }
  })
    and (every y in 1..=floor.width {
      if y % piece.width == 0 { includes(layouts, split_at_y(floor, piece, y)) }
    })
}

pub spec fn has_every_pinwheel(
  layouts: [Layout],
  floor: Footprint,
  piece: Footprint,
  is_turned: Bool,
) -> Bool {
  every hole: Hole {
    if is_flush(floor, piece, hole, is_turned) {
      includes(layouts, arms(floor, piece, hole, is_turned))
    }
  }
}

spec fn is_bound(most: Int, layouts: [Layout]) -> Bool {
  every layout in layouts { layout.block_counts().sum() <= most }
}

pub proof fn bounds_pinwheels(most: Int, layouts: [Layout], floor: Footprint, piece: Footprint) {
  require is_bound(most, layouts)
  claim if has_every_pinwheel(layouts, floor, piece, false)
      and has_every_pinwheel(layouts, floor, piece, true) {
    no_pinwheel_exceeds(most, floor, piece)
  }
}

pub proof fn bounds_splits(most: Int, layouts: [Layout], floor: Footprint, piece: Footprint) {
  require is_bound(most, layouts)
  claim if has_every_split(layouts, floor, piece) { no_split_exceeds(most, floor, piece) }

  if has_every_split(layouts, floor, piece) {
    prove every x in 0..=floor.length { not exceeds(split_at_x(floor, piece, x), most) } by {
      slide_left(floor, piece, x)
    }

    prove every y in 0..=floor.width { not exceeds(split_at_y(floor, piece, y), most) } by {
      slide_up(floor, piece, y)
    }
  }
}

// A cut can slide back to the last straight piece. That loses none, and leaves more room beyond it.
proof fn slide_left(floor: Footprint, piece: Footprint, x: Int) {
  require 0 <= x <= floor.length

  spec flush = x / piece.length * piece.length
  claim 0 <= flush <= x and flush % piece.length == 0
  claim fit(flush, floor.width, piece, false) == fit(x, floor.width, piece, false)
  claim fit(floor.length - flush, floor.width, piece, true)
    >= fit(floor.length - x, floor.width, piece, true)
}

proof fn slide_up(floor: Footprint, piece: Footprint, y: Int) {
  require 0 <= y <= floor.width

  spec flush = y / piece.width * piece.width
  claim 0 <= flush <= y and flush % piece.width == 0
  claim fit(floor.length, flush, piece, false) == fit(floor.length, y, piece, false)
  claim fit(floor.length, floor.width - flush, piece, true)
    >= fit(floor.length, floor.width - y, piece, true)
}
