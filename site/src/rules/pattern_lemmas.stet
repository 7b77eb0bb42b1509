// The proof that the layouts which are tried stand for all those in pattern_spec.stet.
import ./layout { Footprint, Layout, Length, Position }
import ./pattern_spec {
  are_all_used, arms, exceeds, fit, is_flush, no_pinwheel_exceeds, no_split_exceeds,
  no_three_exceed, split_at_x, split_at_y, three_at_x, three_at_y,
}
import ./patterns { Hole }

spec fn includes(layouts: [Layout], blocks: [Int]) -> Bool {
  if are_all_used(blocks) {
    any layout in layouts { layout.block_counts() == blocks }
  }
}

// The search only cuts a floor where a line of straight pieces ends.
pub spec fn has_every_split(layouts: [Layout], floor: Footprint, piece: Footprint) -> Bool {
  (every x in 1..=floor.length {
    if x % piece.length == 0 { includes(layouts, split_at_x(floor, piece, x)) }
  })
    and (every y in 1..=floor.width {
      if y % piece.width == 0 { includes(layouts, split_at_y(floor, piece, y)) }
    })
}

// With three blocks, it cuts where the plain block's pieces end, and then the straight block's.
pub spec fn has_every_three(
  layouts: [Layout],
  floor: Footprint,
  piece: Footprint,
  is_turned: Bool,
) -> Bool {
  plain = piece.turned_if(is_turned)
  (every x: Position {
    every y: Position {
      if 0 < x <= floor.length
          and 0 < y <= floor.width
          and x % plain.length == 0
          and y % piece.width == 0 {
        includes(layouts, three_at_x(floor, piece, x, y, is_turned))
      }
    }
  })
    and (every x: Position {
      every y: Position {
        if 0 < x <= floor.length
            and 0 < y <= floor.width
            and x % piece.length == 0
            and y % plain.width == 0 {
          includes(layouts, three_at_y(floor, piece, x, y, is_turned))
        }
      }
    })
}

pub spec fn has_every_pinwheel(
  layouts: [Layout],
  floor: Footprint,
  piece: Footprint,
  is_turned: Bool,
) -> Bool {
  every hole: Hole {
    if is_flush(floor, piece, hole, is_turned) {
      includes(layouts, arms(floor, piece, hole, is_turned))
    }
  }
}

spec fn is_bound(most: Int, layouts: [Layout]) -> Bool {
  every layout in layouts { layout.block_counts().sum() <= most }
}

pub proof fn bounds_pinwheels(most: Int, layouts: [Layout], floor: Footprint, piece: Footprint) {
  require is_bound(most, layouts)
  claim if has_every_pinwheel(layouts, floor, piece, false)
      and has_every_pinwheel(layouts, floor, piece, true) {
    no_pinwheel_exceeds(most, floor, piece)
  }
}

pub proof fn bounds_splits(most: Int, layouts: [Layout], floor: Footprint, piece: Footprint) {
  require is_bound(most, layouts)
  claim if has_every_split(layouts, floor, piece) { no_split_exceeds(most, floor, piece) }

  if has_every_split(layouts, floor, piece) {
    prove every x in 0..=floor.length { not exceeds(split_at_x(floor, piece, x), most) } by {
      slide_left(floor, piece, x)
    }

    prove every y in 0..=floor.width { not exceeds(split_at_y(floor, piece, y), most) } by {
      slide_up(floor, piece, y)
    }
  }
}

// A cut can slide back to the last straight piece. That loses none, and leaves more room beyond it.
proof fn slide_left(floor: Footprint, piece: Footprint, x: Int) {
  require 0 <= x <= floor.length

  spec flush = x / piece.length * piece.length
  claim 0 <= flush <= x and flush % piece.length == 0
  claim fit(flush, floor.width, piece, false) == fit(x, floor.width, piece, false)
  claim fit(floor.length - flush, floor.width, piece, true)
    >= fit(floor.length - x, floor.width, piece, true)
}

proof fn slide_up(floor: Footprint, piece: Footprint, y: Int) {
  require 0 <= y <= floor.width

  spec flush = y / piece.width * piece.width
  claim 0 <= flush <= y and flush % piece.width == 0
  claim fit(floor.length, flush, piece, false) == fit(floor.length, y, piece, false)
  claim fit(floor.length, floor.width - flush, piece, true)
    >= fit(floor.length, floor.width - y, piece, true)
}

pub proof fn bounds_threes(most: Int, layouts: [Layout], floor: Footprint, piece: Footprint) {
  require is_bound(most, layouts)
  claim if has_every_three(layouts, floor, piece, false)
      and has_every_three(layouts, floor, piece, true) {
    no_three_exceed(most, floor, piece)
  }

  if has_every_three(layouts, floor, piece, false)
      and has_every_three(layouts, floor, piece, true) {
    prove every x in 0..=floor.length {
      every y in 0..=floor.width {
        every is_turned: Bool {
          not exceeds(three_at_x(floor, piece, x, y, is_turned), most)
            and not exceeds(three_at_y(floor, piece, x, y, is_turned), most)
        }
      }
    } by {
      bounds_three(most, layouts, floor, piece, x, y, is_turned)
    }
  }
}

proof fn bounds_three(
  most: Int,
  layouts: [Layout],
  floor: Footprint,
  piece: Footprint,
  x: Int,
  y: Int,
  is_turned: Bool,
) {
  require is_bound(most, layouts) and has_every_three(layouts, floor, piece, is_turned)
  require 0 <= x <= floor.length and 0 <= y <= floor.width
  claim not exceeds(three_at_x(floor, piece, x, y, is_turned), most)
  claim not exceeds(three_at_y(floor, piece, x, y, is_turned), most)

  spec plain = piece.turned_if(is_turned)
  slide_both(floor, piece, x, y, is_turned)
  prove not exceeds(
    three_at_x(floor, piece, slid(x, plain.length), slid(y, piece.width), is_turned),
    most,
  )
  prove not exceeds(
    three_at_y(floor, piece, slid(x, piece.length), slid(y, plain.width), is_turned),
    most,
  )
}

// Both cuts can slide back to the last whole piece before them, and no block holds fewer for it.
proof fn slide_both(floor: Footprint, piece: Footprint, x: Int, y: Int, is_turned: Bool) {
  require 0 <= x <= floor.length and 0 <= y <= floor.width

  spec plain = piece.turned_if(is_turned)
  claim has_no_fewer(
    three_at_x(floor, piece, slid(x, plain.length), slid(y, piece.width), is_turned),
    three_at_x(floor, piece, x, y, is_turned),
  )
  claim has_no_fewer(
    three_at_y(floor, piece, slid(x, piece.length), slid(y, plain.width), is_turned),
    three_at_y(floor, piece, x, y, is_turned),
  )

  (right, below) = (floor.length - x, floor.width - y)
  (wider, deeper) = (floor.length - slid(x, plain.length), floor.width - slid(y, plain.width))
  fit_grows(right, y, wider, y, piece, false)
  fit_grows(right, below, wider, floor.width - slid(y, piece.width), piece, true)
  fit_grows(x, below, x, deeper, piece, false)
  fit_grows(right, below, floor.length - slid(x, piece.length), deeper, piece, true)
}

spec fn slid(cut: Int, piece: Length) -> Int {
  claim if cut >= 0 {
    0 <= result <= cut and result % piece == 0 and result / piece == cut / piece
  }

  cut / piece * piece
}

spec fn has_no_fewer(blocks: [Int], others: [Int]) -> Bool {
  every i in 0..3 { blocks[i] >= others[i] }
}

proof fn fit_grows(
  length: Int,
  width: Int,
  longer: Int,
  wider: Int,
  piece: Footprint,
  is_turned: Bool,
) {
  require 0 <= length <= longer and 0 <= width <= wider
  claim fit(length, width, piece, is_turned) <= fit(longer, wider, piece, is_turned)
}
