import ../rules/carton { Side }
import ../rules/cases { CaseSide, Pack }
import ../rules/layout { Footprint }
import ../rules/patterns { Pattern }
import ../rules/shipment { Pallet, Terms }
import ../rules/staircase { Staircase }

test "no piece is painted over one that stands in front of it" (
  pattern: Pattern,
  length: CaseSide,
  width: CaseSide,
) {
  pallet = Footprint { length: 1200, width: 1000 }
  layer = patterns.fullest(pattern, pallet, Footprint { length, width }) else return
  spots = back_to_front(layer.spots())
  for i, spot in spots { expect not spots[i..].any(later => is_behind(later, spot)) }
}

test "every layer on offer can be painted from the back, whichever way its pallet lies" {
  side = Side.all[each(0..Side.all.size)]
  terms = Terms {
    pack: Pack.all[each(0..Pack.all.size)],
    pallet: Pallet.all[each(0..Pallet.all.size)],
  }

  is_turned = each(false, true)
  for step in Staircase(side, terms).steps {
    spots = back_to_front(step.layer.spots_turned_if(is_turned))
    for i, spot in spots {
      for earlier in spots[..i] {
        expect earlier.x + earlier.size.length <= spot.x or earlier.y + earlier.size.width <= spot.y
      }
    }
  }
}
