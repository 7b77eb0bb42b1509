import ../rules/layout { Footprint }
import ../rules/patterns { Pattern }

type CaseSide = Int where 170 <= it <= 510

test "no piece is painted over one that stands in front of it" (
  pattern: Pattern,
  length: CaseSide,
  width: CaseSide,
) {
  pallet = Footprint { length: 1200, width: 1000 }
  layer = patterns.fullest(pattern, pallet, Footprint { length, width }) else return
  spots = back_to_front(layer.spots())
  for i, spot in spots { expect not spots[i..].any(later => is_behind(later, spot)) }
}
