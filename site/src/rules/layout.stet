// How identical pieces lie on a floor: cases on a pallet, or pallets in a trailer.

pub type Length = Int where 1 <= it <= 20_000
pub type Position = Int where 0 <= it <= 20_000

// The outline of a floor or a piece, seen from above. Its length runs along x, and its width along
// y.
pub data Footprint { length: Length, width: Length }

pub fn Footprint.turned_if(self, is_turned: Bool) -> Footprint {
  if is_turned { Footprint { length: @width, width: @length } } else { self }
}

// The place that one piece takes up.
pub data Spot { x: Int, y: Int, size: Footprint, is_turned: Bool }

pub spec fn is_on(spot: Spot, floor: Footprint) -> Bool {
  0 <= spot.x
    and spot.x + spot.size.length <= floor.length
    and 0 <= spot.y
    and spot.y + spot.size.width <= floor.width
}

spec fn are_apart(a: Spot, b: Spot) -> Bool {
  a.x + a.size.length <= b.x
    or b.x + b.size.length <= a.x
    or a.y + a.size.width <= b.y
    or b.y + b.size.width <= a.y
}

pub spec fn none_overlap(spots: [Spot]) -> Bool {
  every j in 0..spots.size {
    every i in 0..j { are_apart(spots[i], spots[j]) }
  }
}

// A rectangle of the floor that's filled with a grid of pieces, all facing the same way.
pub data Block { left: Position, top: Position, right: Position, bottom: Position, is_turned: Bool }
  where left <= right and top <= bottom

pub fn Block.columns(self, piece: Footprint) -> Position {
  (@right - @left) / piece.turned_if(@is_turned).length
}

pub fn Block.rows(self, piece: Footprint) -> Position {
  (@bottom - @top) / piece.turned_if(@is_turned).width
}

pub fn Block.count(self, piece: Footprint) -> Int {
  claim 0 <= result and result * (piece.length * piece.width) <= area_of(self)

  spec size = piece.turned_if(@is_turned)
  prove @columns(piece) * size.length <= @right - @left
  prove @rows(piece) * size.width <= @bottom - @top
  prove (@columns(piece) * size.length) * (@rows(piece) * size.width) <= area_of(self)
  @columns(piece) * @rows(piece)
}

spec fn holds(block: Block, spot: Spot) -> Bool {
  block.left <= spot.x
    and spot.x + spot.size.length <= block.right
    and block.top <= spot.y
    and spot.y + spot.size.width <= block.bottom
}

spec fn are_separate(a: Block, b: Block) -> Bool {
  a.right <= b.left or b.right <= a.left or a.bottom <= b.top or b.bottom <= a.top
}

fn Block.spots(self, piece: Footprint) -> List<Spot> {
  claim result.size == @count(piece)
  claim every spot in result {
    holds(self, spot) and spot.size == piece.turned_if(spot.is_turned)
  }

  claim none_overlap(result)

  size = piece.turned_if(@is_turned)
  var spots = List<Spot>()
  for row in 0..@rows(piece) {
    invariant spots.size == row * @columns(piece)

    y = @top + row * size.width
    for column in 0..@columns(piece) {
      // Each piece so far is in an earlier row, or to the left in this one.
      invariant every spot in spots {
        spot.y + spot.size.width <= y
          or (spot.y == y
            and spot.size == size
            and spot.x + size.length <= @left + column * size.length)
      }

      x = @left + column * size.length
      spots.push(Spot { x, y, size, is_turned: @is_turned })
    }
  }

  spots
}

// The blocks lie on the floor, apart. The total of their areas follows, but it's stated here so
// that each pattern proves it for its own few blocks.
spec fn share(blocks: [Block], floor: Footprint) -> Bool {
  (every block in blocks { block.right <= floor.length and block.bottom <= floor.width })
    and (every j in 0..blocks.size {
      every i in 0..j { are_separate(blocks[i], blocks[j]) }
    })
    and blocks.sum(area_of) <= floor.length * floor.width
}

spec fn area_of(block: Block) -> Int { (block.right - block.left) * (block.bottom - block.top) }

pub type Layout {
  pub readonly floor: Footprint,
  pub readonly piece: Footprint,
  pub readonly blocks: List<Block>,
}
  claim share(@blocks, @floor)

pub fn Layout.new(floor: Footprint, piece: Footprint, take blocks: List<Block>) -> Layout {
  proved require share(blocks, floor)

  Layout { floor, piece, blocks }
}

pub spec fn Layout.block_counts(self) -> [Int] { @blocks.map(block => block.count(@piece)) }

pub fn Layout.count(self) -> Int {
  claim never panics
  claim terminates
  claim result == @block_counts().sum()

  // The pieces never cover more than the floor has.
  claim 0 <= result and result * (@piece.length * @piece.width) <= @floor.length * @floor.width

  proof covers_no_more(@blocks, @piece)
  @blocks.sum(block => block.count(@piece))
}

proof fn covers_no_more(blocks: [Block], piece: Footprint) {
  claim 0 <= blocks.sum(block => block.count(piece))
  claim blocks.sum(block => block.count(piece)) * (piece.length * piece.width)
    <= blocks.sum(area_of)

  if blocks.size > 0 { covers_no_more(blocks[..blocks.size - 1], piece) }
}

// How much of the floor has nothing on it when so many places are filled, to the nearest percent.
pub fn Layout.bare_percent(self, filled: Int) -> Int {
  require 0 <= filled <= @count()
  claim 0 <= result <= 100

  area = @floor.length * @floor.width
  bare = area - filled * @piece.length * @piece.width
  (100 * bare + area / 2) / area
}

// The pictures draw these, and nothing else decides where a case or a pallet goes.
pub fn Layout.spots(self) -> List<Spot> {
  claim result.size == @count()
  claim every spot in result { spot.size == @piece.turned_if(spot.is_turned) }

  // Nothing overhangs, and nothing overlaps.
  claim every spot in result { is_on(spot, @floor) }
  claim none_overlap(result)

  var spots = List<Spot>()
  for done, block in @blocks {
    invariant spots.size == @blocks[..done].sum(filled => filled.count(@piece))

    // Each piece so far is inside an earlier block, so it can't touch those of this one.
    invariant every spot in spots {
      any i in 0..done { holds(@blocks[i], spot) }
    }

    spots.append(block.spots(@piece))
  }

  spots
}

// The same places on a floor that may itself be turned, as a pallet is in a trailer. A spot's
// `is_turned` still says how it lies on its own floor.
pub fn Layout.spots_turned_if(self, is_floor_turned: Bool) -> List<Spot> {
  claim result.size == @count()
  claim every spot in result {
    spot.size == @piece.turned_if(spot.is_turned != is_floor_turned)
  }

  claim every spot in result { is_on(spot, @floor.turned_if(is_floor_turned)) }
  claim none_overlap(result)

  if is_floor_turned { @spots().map(swap_axes) } else { @spots() }
}

fn swap_axes(spot: Spot) -> Spot {
  Spot { ..spot, x: spot.y, y: spot.x, size: spot.size.turned_if(true) }
}
