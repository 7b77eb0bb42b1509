// An SVG paints later shapes over earlier ones, so pieces have to be drawn from the back.
import ../rules/layout { Spot }

// No sort by a corner or a center gets this right once some pieces are turned.
pub fn back_to_front(spots: [Spot]) -> List<Spot> {
  claim is_permutation(result, spots)

  var ordered: List<Spot> = spots
  for done in 0..ordered.size {
    rest = ordered[done..]
    farthest = rest.find_where(spot => not rest.any(other => is_behind(other, spot)))
      else panic("among pieces that don't overlap, one has nothing behind it")
    ordered.swap(done, done + farthest)
  }

  ordered
}

fn is_behind(a: Spot, b: Spot) -> Bool {
  a != b and a.x < b.x + b.size.length and a.y < b.y + b.size.width
}
