// Shares out one line of the chart among its flags. Lengths are in half millimeters of the chart's
// scale, since two flags that face each other may meet in the middle of a column.
import ./carton { Resize, Side }
import ./staircase { Cliff }

// A flag shows its number in any window where a number is no wider than `room`.
pub data Flag { cliff: Cliff, room: Int }

// The nearer a flag is to the reader's size, the earlier it comes and gets its room.
pub fn hoist(cliffs: [Cliff], reader: Resize) -> List<Flag> {
  claim is_permutation(result.map(flag => flag.cliff), cliffs)

  // The nearest flag always shows its number.
  claim if result.first() is some(nearest) {
    nearest.room == span(reader.side)
      and (every cliff in cliffs {
        (nearest.cliff.lost_at - reader.size).abs() <= (cliff.lost_at - reader.size).abs()
      })
  }

  // However wide the numbers are, no two that show overlap.
  claim every j in 0..result.size {
    every i in 0..j {
      every width in 1..=min(result[i].room, result[j].room) {
        are_apart(result[i].cliff, result[j].cliff, reader.side, width)
      }
    }
  }

  nearest_first = cliffs.sorted_by(cliff => remoteness(cliff, reader))
  var flags = List<Flag>()
  for done, cliff in nearest_first {
    invariant flags.map(flag => flag.cliff) == nearest_first[..done]

    flags.push(Flag { cliff, room: room_beside(flags, cliff, reader.side) })
  }

  flags
}

// Of two numbers that are equally near, the nearer pole wins, and then the one closer to today's.
fn remoteness(cliff: Cliff, reader: Resize) -> (Int, Int, Int) {
  (
    (cliff.lost_at - reader.size).abs(),
    (cliff.kept_at - reader.size).abs(),
    (cliff.lost_at - reader.side.size_today()).abs(),
  )
}

// A flag's room ends where it would run into a number that still shows.
fn room_beside(flags: [Flag], cliff: Cliff, side: Side) -> Int {
  claim if flags.is_empty() { result == span(side) }
  claim every other in flags {
    every width in 1..=min(other.room, result) { are_apart(other.cliff, cliff, side, width) }
  }

  for width in 1..=span(side) {
    if flags.any(other => width <= other.room and not are_apart(other.cliff, cliff, side, width)) {
      return width - 1
    }
  }

  span(side)
}

fn are_apart(a: Cliff, b: Cliff, side: Side, width: Int) -> Bool {
  (start_of(a, side, width) - start_of(b, side, width)).abs() >= width
}

// A number flies from its pole toward the loss, but stays on the chart. chart.css does the same.
fn start_of(cliff: Cliff, side: Side, width: Int) -> Int {
  pole = 2 * (max(cliff.kept_at, cliff.lost_at) - side.smallest)
  if cliff.lost_at < cliff.kept_at { max(pole - width, 0) } else { min(pole, span(side) - width) }
}

fn span(side: Side) -> Int { 2 * (side.largest - side.smallest + 1) }
