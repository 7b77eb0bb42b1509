// Shares out one line of the chart among its flags. Lengths are in half millimeters of the chart's
// scale, since two flags that face each other may meet in the middle of a column.
import ./carton { Resize }
import ./staircase { Cliff }

// A flag shows its number in any window where a number is no wider than `room`.
pub data Flag { cliff: Cliff, room: Int }

// The nearer a flag is to the reader's size, the earlier it comes and gets its room.
pub fn hoist(cliffs: [Cliff], reader: Resize) -> List<Flag> {
  claim is_permutation(result.map(flag => flag.cliff), cliffs)

  // The nearest flag always shows its number.
  claim if result.first() is some(nearest) {
    nearest.room == span(reader)
      and (every cliff in cliffs {
        (nearest.cliff.lost_at - reader.size).abs() <= (cliff.lost_at - reader.size).abs()
      })
  }

  // However wide the numbers are, no two that show overlap.
  claim every j in 0..result.size {
    every i in 0..j {
      every width in 1..=min(result[i].room, result[j].room) {
        are_apart(result[i].cliff, result[j].cliff, reader, width)
      }
    }
  }

  nearest_first = cliffs.sorted_by(cliff => remoteness(cliff, reader))
  var flags = List<Flag>()
  for done, cliff in nearest_first {
    invariant flags.map(flag => flag.cliff) == nearest_first[..done]

    flags.push(Flag { cliff, room: room_beside(flags, cliff, reader) })
  }

  flags
}

// Of two numbers that are equally near, the nearer pole wins, and then the one closer to today's.
fn remoteness(cliff: Cliff, reader: Resize) -> (Int, Int, Int) {
  (
    (cliff.lost_at - reader.size).abs(),
    (cliff.kept_at - reader.size).abs(),
    (cliff.lost_at - reader.size_today()).abs(),
  )
}

// A flag's room ends where it would run into a number that still shows.
fn room_beside(flags: [Flag], cliff: Cliff, reader: Resize) -> Int {
  claim if flags.is_empty() { result == span(reader) }
  claim every other in flags {
    every width in 1..=min(other.room, result) { are_apart(other.cliff, cliff, reader, width) }
  }

  for width in 1..=span(reader) {
    if flags.any(
      other => width <= other.room and not are_apart(other.cliff, cliff, reader, width)
    ) {
      return width - 1
    }
  }

  span(reader)
}

fn are_apart(a: Cliff, b: Cliff, reader: Resize, width: Int) -> Bool {
  (start_of(a, reader, width) - start_of(b, reader, width)).abs() >= width
}

// A number flies from its pole toward the loss, but stays on the chart. chart.css does the same.
fn start_of(cliff: Cliff, reader: Resize, width: Int) -> Int {
  pole = 2 * (max(cliff.kept_at, cliff.lost_at) - reader.smallest())
  if cliff.lost_at < cliff.kept_at { max(pole - width, 0) } else { min(pole, span(reader) - width) }
}

fn span(reader: Resize) -> Int { 2 * (reader.largest() - reader.smallest() + 1) }
