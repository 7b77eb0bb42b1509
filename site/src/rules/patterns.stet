// The patterns that are tried on a floor, and the choice among them.
import ./layout { Block, Footprint, Layout, Length, Position }

// The simplest pattern comes first, since it wins a tie.
pub table Pattern | label: Str {
  straight        | "Straight"
  turned          | "Turned"
  two_blocks      | "Two blocks"
  pinwheel        | "Pinwheel"
}

pub data Attempt { pattern: Pattern, layout: Layout }

pub fn choose(floor: Footprint, piece: Footprint) -> Attempt {
  claim result.layout.floor == floor and result.layout.piece == piece
  claim layouts_tried(result.pattern, floor, piece).has(result.layout)
  claim every pattern: Pattern {
    every other in layouts_tried(pattern, floor, piece) { other.count() <= result.layout.count() }
  }

  // However the search is changed, it never does worse than plain rows.
  claim result.layout.count() >= (floor.length / piece.length) * (floor.width / piece.width)

  var chosen = Attempt { pattern: :straight, layout: one_block(floor, piece, false) }
  for pattern in Pattern.all {
    layout = fullest(pattern, floor, piece) else continue
    if layout.count() > chosen.layout.count() { chosen = Attempt { pattern, layout } }
  }

  chosen
}

// The best that one pattern can do, or none if the floor has no room for it.
pub fn fullest(pattern: Pattern, floor: Footprint, piece: Footprint) -> Layout? {
  spec tried = layouts_tried(pattern, floor, piece)
  claim (result is none) == tried.is_empty()
  claim if result is some(best) {
    tried.has(best) and (every other in tried { other.count() <= best.count() })
  }

  layouts_tried(pattern, floor, piece).max_by(layout => layout.count())
}

fn layouts_tried(pattern: Pattern, floor: Footprint, piece: Footprint) -> List<Layout> {
  claim every layout in result { layout.floor == floor and layout.piece == piece }

  match pattern {
    :straight => [one_block(floor, piece, false)]
    :turned => [one_block(floor, piece, true)]
    :two_blocks => two_blocks(floor, piece).filter(uses_every_block)
    :pinwheel =>
      (pinwheels(floor, piece, false) + pinwheels(floor, piece, true)).filter(uses_every_block)
  }
}

// A layout with an empty block is really a simpler pattern, and would go by the wrong name.
fn uses_every_block(layout: Layout) -> Bool {
  layout.blocks.all(block => block.count(layout.piece) > 0)
}

fn one_block(floor: Footprint, piece: Footprint, is_turned: Bool) -> Layout {
  Layout(floor, piece, [
    Block { left: 0, top: 0, right: floor.length, bottom: floor.width, is_turned },
  ])
}

// Some straight columns or rows, and then turned pieces on the rest of the floor.
fn two_blocks(floor: Footprint, piece: Footprint) -> List<Layout> {
  straight = Block { left: 0, top: 0, right: floor.length, bottom: floor.width, is_turned: false }
  turned = Block { ..straight, is_turned: true }
  var layouts = List<Layout>()
  for x in cuts(piece.length, floor.length) {
    layouts.push(Layout(floor, piece, [
      Block { ..straight, right: x },
      Block { ..turned, left: x },
    ]))
  }

  for y in cuts(piece.width, floor.width) {
    layouts.push(Layout(floor, piece, [
      Block { ..straight, bottom: y },
      Block { ..turned, top: y },
    ]))
  }

  layouts
}

// The gap in the middle of a pinwheel, which fixes where its four blocks end.
data Hole { left: Position, top: Position, right: Position, bottom: Position }

fn pinwheels(floor: Footprint, piece: Footprint, starts_turned: Bool) -> List<Layout> {
  claim every layout in result { layout.floor == floor and layout.piece == piece }

  first = piece.turned_if(starts_turned)
  second = piece.turned_if(not starts_turned)
  var layouts = List<Layout>()
  for right in cuts(first.length, floor.length) {
    for bottom in cuts(second.width, floor.width) {
      for left in cuts(second.length, right) {
        for top in cuts(first.width, bottom) {
          layouts.push(pinwheel(floor, piece, Hole { left, top, right, bottom }, starts_turned))
        }
      }
    }
  }

  layouts
}

// Four blocks go clockwise around the hole, and each is turned from the one before.
fn pinwheel(floor: Footprint, piece: Footprint, hole: Hole, is_turned: Bool) -> Layout {
  require hole.left <= hole.right <= floor.length and hole.top <= hole.bottom <= floor.width

  (right, bottom) = (floor.length, floor.width)
  Layout(floor, piece, [
    Block { left: 0, top: 0, right: hole.right, bottom: hole.top, is_turned },
    Block { left: hole.right, top: 0, right, bottom: hole.bottom, is_turned: not is_turned },
    Block { left: hole.left, top: hole.bottom, right, bottom, is_turned },
    Block { left: 0, top: hole.top, right: hole.left, bottom, is_turned: not is_turned },
  ])
}

// The places where a line of pieces could end, up to `limit`.
fn cuts(piece: Length, limit: Position) -> List<Position> {
  claim every cut in result { cut <= limit }

  var ends = List<Position>()
  for count in 1..=limit / piece { ends.push(count * piece) }

  ends
}
