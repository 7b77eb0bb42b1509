// The patterns that are tried on a floor, and the choice among them.
import ./layout { Block, Footprint, Layout, Length, Position }
import ./pattern_lemmas { has_every_pinwheel, has_every_split, has_every_three }
import ./pattern_spec {
  are_all_used, arms, fit, has_pattern, is_flush, no_pinwheel_exceeds, no_split_exceeds,
  no_three_exceed, split_at_x, split_at_y, three_at_x, three_at_y,
}

// The simplest pattern comes first, since it wins a tie.
pub table Pattern | label: Str {
  straight        | "Straight"
  turned          | "Turned"
  two_blocks      | "Two blocks"
  three_blocks    | "Three blocks"
  pinwheel        | "Pinwheel"
}

pub data Attempt { pattern: Pattern, layout: Layout }

pub fn choose(floor: Footprint, piece: Footprint) -> Attempt {
  claim never panics
  claim terminates
  claim result.layout.floor == floor and result.layout.piece == piece
  claim layouts_tried(result.pattern, floor, piece).has(result.layout)
  claim every pattern: Pattern {
    every other in layouts_tried(pattern, floor, piece) { other.count() <= result.layout.count() }
  }

  // However the search is changed, it never does worse than plain rows.
  claim result.layout.count() >= (floor.length / piece.length) * (floor.width / piece.width)

  // Nor does it do worse than two or three blocks that meet at any millimeter, or than a pinwheel.
  claim no_split_exceeds(result.layout.count(), floor, piece)
  claim no_three_exceed(result.layout.count(), floor, piece)
  claim no_pinwheel_exceeds(result.layout.count(), floor, piece)

  // The pattern is rightly named, and a tie goes to the simpler one.
  claim has_pattern(result.layout, result.pattern)
  claim every simpler: Pattern {
    if Int(simpler) < Int(result.pattern) {
      every other in layouts_tried(simpler, floor, piece) { other.count() < result.layout.count() }
    }
  }

  var chosen = Attempt { pattern: :straight, layout: one_block(floor, piece, false) }
  for done, pattern in Pattern.all {
    // The choice so far is as good as each pattern that's done, and better than each simpler one.
    invariant Int(chosen.pattern) <= done
    invariant every earlier: Pattern {
      if Int(earlier) < done { most_in(earlier, floor, piece) <= chosen.layout.count() }
    }

    invariant every simpler: Pattern {
      if Int(simpler) < Int(chosen.pattern) {
        most_in(simpler, floor, piece) < chosen.layout.count()
      }
    }

    layout = fullest(pattern, floor, piece) else continue
    if layout.count() > chosen.layout.count() { chosen = Attempt { pattern, layout } }
  }

  prove most_in(:two_blocks, floor, piece) <= chosen.layout.count()
  prove most_in(:three_blocks, floor, piece) <= chosen.layout.count()
  prove most_in(:pinwheel, floor, piece) <= chosen.layout.count()
  chosen
}

spec fn most_in(pattern: Pattern, floor: Footprint, piece: Footprint) -> Int {
  claim every other in layouts_tried(pattern, floor, piece) { other.count() <= result }

  fullest(pattern, floor, piece)?.count() else -1
}

// The best that one pattern can do, or none if the floor has no room for it.
pub fn fullest(pattern: Pattern, floor: Footprint, piece: Footprint) -> Layout? {
  claim never panics
  claim terminates
  spec tried = layouts_tried(pattern, floor, piece)
  claim (result is none) == tried.is_empty()
  claim if result is some(found) {
    tried.has(found) and (every other in tried { other.count() <= found.count() })
  }

  claim if result is some(found) { has_pattern(found, pattern) }

  // These say what has to be tried, so that the search can't shrink.
  spec most = result?.count() else 0
  claim match pattern {
    :straight => most == fit(floor.length, floor.width, piece, false)
    :turned => most == fit(floor.length, floor.width, piece, true)
    :two_blocks => no_split_exceeds(most, floor, piece)
    :three_blocks => no_three_exceed(most, floor, piece)
    :pinwheel => no_pinwheel_exceeds(most, floor, piece)
  }

  layouts = layouts_tried(pattern, floor, piece)
  best: read Layout? = layouts.max_by(layout => layout.count())
  proof pattern_lemmas.bounds_splits(best?.count() else 0, layouts, floor, piece)
  proof pattern_lemmas.bounds_threes(best?.count() else 0, layouts, floor, piece)
  proof pattern_lemmas.bounds_pinwheels(best?.count() else 0, layouts, floor, piece)
  best
}

fn layouts_tried(pattern: Pattern, floor: Footprint, piece: Footprint) -> List<Layout> {
  claim never panics
  claim terminates
  claim every layout in result { layout.floor == floor and layout.piece == piece }
  claim every layout in result { has_pattern(layout, pattern) }
  claim if pattern == :two_blocks { has_every_split(result, floor, piece) }
  claim if pattern == :three_blocks {
    has_every_three(result, floor, piece, false) and has_every_three(result, floor, piece, true)
  }

  claim if pattern == :pinwheel {
    has_every_pinwheel(result, floor, piece, false)
      and has_every_pinwheel(result, floor, piece, true)
  }

  match pattern {
    :straight => [one_block(floor, piece, false)]
    :turned => [one_block(floor, piece, true)]
    :two_blocks => two_blocks(floor, piece).filter(uses_every_block)
    :three_blocks => (three_blocks(floor, piece, false) + three_blocks(floor, piece, true)).filter(
      uses_every_block
    )
    :pinwheel =>
      (pinwheels(floor, piece, false) + pinwheels(floor, piece, true)).filter(uses_every_block)
  }
}

// A layout with an empty block is really a simpler pattern, and would go by the wrong name.
fn uses_every_block(layout: Layout) -> Bool {
  claim result == are_all_used(layout.block_counts())

  layout.blocks.all(block => block.count(layout.piece) > 0)
}

fn one_block(floor: Footprint, piece: Footprint, is_turned: Bool) -> Layout {
  Layout(floor, piece, [
    Block { left: 0, top: 0, right: floor.length, bottom: floor.width, is_turned },
  ])
}

// Some straight columns or rows, and then turned pieces on the rest of the floor.
fn two_blocks(floor: Footprint, piece: Footprint) -> List<Layout> {
  claim every layout in result { layout.floor == floor and layout.piece == piece }
  claim every layout in result { has_pattern(layout, :two_blocks) }
  claim has_every_split(result, floor, piece)

  cuts(piece.length, floor.length).map(x => side_by_side(floor, piece, x))
    + cuts(piece.width, floor.width).map(y => back_and_front(floor, piece, y))
}

fn side_by_side(floor: Footprint, piece: Footprint, x: Position) -> Layout {
  require x <= floor.length
  claim result.floor == floor and result.piece == piece and has_pattern(result, :two_blocks)
  claim result.block_counts() == split_at_x(floor, piece, x)

  Layout(floor, piece, [
    Block { left: 0, top: 0, right: x, bottom: floor.width, is_turned: false },
    Block { left: x, top: 0, right: floor.length, bottom: floor.width, is_turned: true },
  ])
}

fn back_and_front(floor: Footprint, piece: Footprint, y: Position) -> Layout {
  require y <= floor.width
  claim result.floor == floor and result.piece == piece and has_pattern(result, :two_blocks)
  claim result.block_counts() == split_at_y(floor, piece, y)

  Layout(floor, piece, [
    Block { left: 0, top: 0, right: floor.length, bottom: y, is_turned: false },
    Block { left: 0, top: y, right: floor.length, bottom: floor.width, is_turned: true },
  ])
}

// Some whole columns or rows, which may be turned, and two blocks on the rest of the floor.
fn three_blocks(floor: Footprint, piece: Footprint, is_turned: Bool) -> List<Layout> {
  claim every layout in result { layout.floor == floor and layout.piece == piece }
  claim every layout in result { has_pattern(layout, :three_blocks) }
  claim has_every_three(result, floor, piece, is_turned)

  plain = piece.turned_if(is_turned)
  crossings(plain.length, piece.width, floor)
      .map(((x, y)) => beside_two(floor, piece, x, y, is_turned))
    + crossings(piece.length, plain.width, floor)
      .map(((x, y)) => behind_two(floor, piece, x, y, is_turned))
}

// Where two cuts could meet, after a whole number of lengths and of widths.
fn crossings(length: Length, width: Length, floor: Footprint) -> List<(Position, Position)> {
  claim every crossing in result { crossing.0 <= floor.length and crossing.1 <= floor.width }
  claim every x: Position {
    every y: Position {
      if 0 < x <= floor.length and 0 < y <= floor.width and x % length == 0 and y % width == 0 {
        result.has((x, y))
      }
    }
  }

  ys = cuts(width, floor.width)
  cuts(length, floor.length).flat_map(x => ys.map(y => (x, y)))
}

fn beside_two(
  floor: Footprint,
  piece: Footprint,
  x: Position,
  y: Position,
  is_turned: Bool,
) -> Layout {
  require x <= floor.length and y <= floor.width
  claim result.floor == floor and result.piece == piece and has_pattern(result, :three_blocks)
  claim result.block_counts() == three_at_x(floor, piece, x, y, is_turned)

  (right, bottom) = (floor.length, floor.width)
  Layout(floor, piece, [
    Block { left: 0, top: 0, right: x, bottom, is_turned },
    Block { left: x, top: 0, right, bottom: y, is_turned: false },
    Block { left: x, top: y, right, bottom, is_turned: true },
  ])
}

fn behind_two(
  floor: Footprint,
  piece: Footprint,
  x: Position,
  y: Position,
  is_turned: Bool,
) -> Layout {
  require x <= floor.length and y <= floor.width
  claim result.floor == floor and result.piece == piece and has_pattern(result, :three_blocks)
  claim result.block_counts() == three_at_y(floor, piece, x, y, is_turned)

  (right, bottom) = (floor.length, floor.width)
  Layout(floor, piece, [
    Block { left: 0, top: 0, right, bottom: y, is_turned },
    Block { left: 0, top: y, right: x, bottom, is_turned: false },
    Block { left: x, top: y, right, bottom, is_turned: true },
  ])
}

// The gap in the middle of a pinwheel, which fixes where its four blocks end.
pub data Hole { left: Position, top: Position, right: Position, bottom: Position }

fn pinwheels(floor: Footprint, piece: Footprint, starts_turned: Bool) -> List<Layout> {
  claim every layout in result { layout.floor == floor and layout.piece == piece }
  claim every layout in result { has_pattern(layout, :pinwheel) }
  claim has_every_pinwheel(result, floor, piece, starts_turned)

  holes(floor, piece, starts_turned).map(hole => pinwheel(floor, piece, hole, starts_turned))
}

// Every hole that the first, second and fourth blocks reach with a whole number of pieces.
fn holes(floor: Footprint, piece: Footprint, starts_turned: Bool) -> List<Hole> {
  claim every hole in result {
    hole.left <= hole.right <= floor.length and hole.top <= hole.bottom <= floor.width
  }

  claim every hole: Hole {
    if is_flush(floor, piece, hole, starts_turned) { result.has(hole) }
  }

  first = piece.turned_if(starts_turned)
  second = piece.turned_if(not starts_turned)
  across = spans(second.length, first.length, floor.length)
  down = spans(first.width, second.width, floor.width)
  prove every hole: Hole {
    if is_flush(floor, piece, hole, starts_turned) {
      across.has((hole.left, hole.right)) and down.has((hole.top, hole.bottom))
    }
  }

  across.flat_map(((left, right)) => down.map(((top, bottom)) => Hole { left, top, right, bottom }))
}

// Where a hole could start and end, along one side of the floor.
fn spans(near: Length, far: Length, limit: Position) -> List<(Position, Position)> {
  claim every span in result { span.0 <= span.1 <= limit }
  claim every start: Position {
    every end: Position {
      if 0 < start <= end <= limit and start % near == 0 and end % far == 0 {
        result.has((start, end))
      }
    }
  }

  cuts(far, limit).flat_map(end => cuts(near, end).map(start => (start, end)))
}

// Four blocks go clockwise around the hole, and each is turned from the one before.
fn pinwheel(floor: Footprint, piece: Footprint, hole: Hole, is_turned: Bool) -> Layout {
  require hole.left <= hole.right <= floor.length and hole.top <= hole.bottom <= floor.width
  claim result.floor == floor and result.piece == piece and has_pattern(result, :pinwheel)
  claim result.block_counts() == arms(floor, piece, hole, is_turned)

  (right, bottom) = (floor.length, floor.width)
  Layout(floor, piece, [
    Block { left: 0, top: 0, right: hole.right, bottom: hole.top, is_turned },
    Block { left: hole.right, top: 0, right, bottom: hole.bottom, is_turned: not is_turned },
    Block { left: hole.left, top: hole.bottom, right, bottom, is_turned },
    Block { left: 0, top: hole.top, right: hole.left, bottom, is_turned: not is_turned },
  ])
}

// The places where a line of pieces could end, up to `limit`.
fn cuts(piece: Length, limit: Position) -> List<Position> {
  claim every cut in result { cut <= limit }
  claim every end in 1..=limit {
    if end % piece == 0 { result.has(end) }
  }

  var ends = List<Position>()
  for count in 1..=limit / piece { ends.push(count * piece) }

  prove every end in 1..=limit {
    if end % piece == 0 { ends[end / piece - 1] == end }
  }

  ends
}
