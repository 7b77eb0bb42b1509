const floor = Footprint { length: 1200, width: 1000 }
const piece = Footprint { length: 500, width: 400 }

test "each block is filled from its corner, with as many pieces as fit" {
  blocks: List<Block> = [
    Block { left: 0, top: 0, right: 1200, bottom: 400, is_turned: false },
    Block { left: 0, top: 400, right: 1200, bottom: 1000, is_turned: true },
  ]
  layout = Layout(floor, piece, blocks)
  expect layout.count() == 5
  expect layout.spots().map(spot => (spot.x, spot.y, spot.size.length))
    == [(0, 0, 500), (500, 0, 500), (0, 400, 400), (400, 400, 400), (800, 400, 400)]
}

test "a block that's a millimeter too narrow holds nothing" {
  block = Block { left: 0, top: 0, right: 499, bottom: 1000, is_turned: false }
  expect block.count(piece) == 0 and block.spots(piece).is_empty()
}
