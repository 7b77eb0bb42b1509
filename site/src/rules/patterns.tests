import ./carton { Resize, Side }
import ./cases { Pack }
import ./sample_boxes { OurCaseSide }
import ./shipment { Pallet }

const pallet = Footprint { length: 1200, width: 1000 }

fn counts(length: Length, width: Length) -> List<Int?> {
  Pattern.all.map(pattern => fullest(pattern, pallet, Footprint { length, width })?.count())
}

fn chosen(length: Length, width: Length) -> (Pattern, Int) {
  attempt = choose(pallet, Footprint { length, width })
  (attempt.pattern, attempt.layout.count())
}

test "two straight rows of three and a turned row of four make ten" {
  expect counts(396, 286)[..3] == [9, 8, 10]
  expect chosen(396, 286) == (:two_blocks, 10)
}

test "cases may reach the very edge, but not a millimeter past it" {
  expect chosen(400, 300).1 == 10
  expect chosen(401, 300).1 == 8
}

test "a pinwheel is chosen where it holds more than any rows" {
  floor = Footprint { length: 1000, width: 1000 }
  attempt = choose(floor, Footprint { length: 600, width: 400 })
  expect (attempt.pattern, attempt.layout.count()) == (:pinwheel, 4)
}

test "a tie goes to the simpler pattern" {
  expect chosen(300, 300) == (:straight, 12)
  expect chosen(500, 400) == (:turned, 6)
  expect counts(396, 256)[2..] == [10, 10, 10] and chosen(396, 256).0 == :two_blocks

  // On a Euro pallet, only three blocks and a pinwheel hold twelve of these.
  (euro, piece) = (Pallet.euro.deck(), Footprint { length: 203, width: 306 })
  expect Pattern.all.map(pattern => fullest(pattern, euro, piece)?.count()) == [10, 9, 11, 12, 12]
  expect choose(euro, piece).pattern == :three_blocks
}

test "a mixed pattern isn't tried unless each of its blocks holds something" {
  expect counts(1100, 900) == [1, 0, none, none, none]
  expect chosen(1300, 1300).1 == 0
}

test "no straight cut of the pallet, at any millimeter, beats the choice" (
  length: OurCaseSide,
  width: OurCaseSide,
) {
  best = chosen(length, width).1
  for x in 0..=1200 {
    expect (x / length) * (1000 / width) + ((1200 - x) / width) * (1000 / length) <= best
  }

  for y in 0..=1000 {
    expect (1200 / length) * (y / width) + (1200 / width) * ((1000 - y) / length) <= best
  }
}

test "it doesn't matter which side of a case is called its length" (
  length: OurCaseSide,
  width: OurCaseSide,
) {
  expect chosen(length, width).1 == chosen(width, length).1
}

test "the best pinwheel may need more than one piece beside or above its hole" {
  // This is a case of eight cartons that are 160 mm wide.
  expect counts(170, 378) == [14, 15, 17, 16, 15]
}

// A plain model of the pinwheel, which tries every hole whose edges are a whole number of pieces
// from the top or the left. Unless `must_be_flush`, those pieces may lie either way.
fn most_around_a_hole(floor: Footprint, piece: Footprint, must_be_flush: Bool) -> Int? {
  var most: Int? = none
  for (a, b) in [(piece.length, piece.width), (piece.width, piece.length)] {
    (xs, ys) =
      (edge_pairs(floor.length, a, b, must_be_flush), edge_pairs(floor.width, a, b, must_be_flush))
    for (left, right) in xs {
      for (top, bottom) in ys {
        blocks = [
          (right / a) * (top / b),
          ((floor.length - right) / b) * (bottom / a),
          ((floor.length - left) / a) * ((floor.width - bottom) / b),
          (left / b) * ((floor.width - top) / a),
        ]
        if not blocks.has(0) { most = max(most else 0, blocks.sum()) }
      }
    }
  }

  most
}

fn edge_pairs(room: Int, a: Int, b: Int, must_be_flush: Bool) -> List<(Int, Int)> {
  edges = List.filled_by(room / a, i => (i + 1) * a) + List.filled_by(room / b, i => (i + 1) * b)
  edges
    .flat_map(near => edges.map(far => (near, far)))
    .filter(
      ((near, far)) => near <= far and (not must_be_flush or (near % b == 0 and far % a == 0))
    )
}

test "the pinwheel that's listed holds as many as a plain search finds" (
  length: OurCaseSide,
  width: OurCaseSide,
) {
  piece = Footprint { length, width }
  expect fullest(:pinwheel, pallet, piece)?.count() == most_around_a_hole(pallet, piece, true)
}

test "the holes that the search leaves out never beat its choice, for any case on offer" {
  set_time_limit(120s)
  side = Side.all[each(0..Side.all.size)]
  pack = Pack.all[each(0..Pack.all.size)]
  kind = Pallet.all[each(0..Pallet.all.size)]
  for size in side.our_smallest..=side.our_largest {
    case = cases.case_for(Resize(side, size), pack, :flakes)
    piece = Footprint { length: case.length, width: case.width }
    expect (most_around_a_hole(kind.deck(), piece, false) else 0)
      <= choose(kind.deck(), piece).layout.count()
  }
}

// A plain model of three blocks, which tries the first cut at every millimeter, and any whole
// number of straight pieces beyond it.
fn most_in_three_blocks(floor: Footprint, piece: Footprint) -> Int? {
  var most: Int? = none
  for is_across in [false, true] {
    (room, case) = (floor.turned_if(is_across), piece.turned_if(is_across))
    (a, b) = (case.length, case.width)
    for cut in 0..=room.length {
      rest = room.length - cut
      for plain in [(cut / a) * (room.width / b), (cut / b) * (room.width / a)] {
        for rows in 1..=room.width / b {
          (straight, turned) = ((rest / a) * rows, (rest / b) * ((room.width - rows * b) / a))
          if plain > 0 and straight > 0 and turned > 0 {
            most = max(most else 0, plain + straight + turned)
          }
        }
      }
    }
  }

  most
}

test "no three blocks beat the choice" (length: OurCaseSide, width: OurCaseSide, kind: Pallet) {
  piece = Footprint { length, width }
  expect (most_in_three_blocks(kind.deck(), piece) else 0)
    <= choose(kind.deck(), piece).layout.count()
}

test "the three blocks that are listed hold as many as a plain search finds" (
  length: OurCaseSide,
  width: OurCaseSide,
) {
  piece = Footprint { length, width }
  expect fullest(:three_blocks, pallet, piece)?.count() == most_in_three_blocks(pallet, piece)
}
