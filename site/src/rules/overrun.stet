// Explains why a layout stops working when its pieces grow.
import ./layout { Footprint, Layout }

// The sizes of some pieces that lie end to end, and the room that the floor has for them.
pub data Line { sizes: List<Int>, room: Int }

pub fn Line.excess(self) -> Int { @sizes.sum() - @room }

// The straight line through `layout` that would stick out farthest if its pieces were `grown`.
// There may be none, since staggered pieces can collide without any line being too long.
pub fn worst_line(layout: Layout, grown: Footprint) -> Line? {
  claim if result is some(line) { line.excess() > 0 }

  spots = layout.spots()
  var lines = List<Line>()
  for start in spots {
    row = spots.filter(spot => spot.y <= start.y < spot.y + spot.size.width)
    column = spots.filter(spot => spot.x <= start.x < spot.x + spot.size.length)
    lines.push(Line {
      sizes: row.map(spot => Int(grown.turned_if(spot.is_turned).length)),
      room: layout.floor.length,
    })

    lines.push(Line {
      sizes: column.map(spot => Int(grown.turned_if(spot.is_turned).width)),
      room: layout.floor.width,
    })
  }

  lines.filter(line => line.excess() > 0).max_by(line => line.excess())
}
