// The carton, and how it keeps its volume while one side is dragged.

// A carton is measured in tenths of a millimeter, since whole ones are too coarse to hold its
// volume steady. Everything larger than a carton is measured in whole millimeters.
pub type Tenths = Int where 300 <= it <= 4000

pub data Carton { width: Tenths, depth: Tenths, height: Tenths }

// The carton that ships today, which every other size is compared with.
pub const today = Carton { width: 1930, depth: 460, height: 2800 }

// Each side can be dragged between these sizes, in millimeters.
pub table Side | smallest: Int | largest: Int {
  width        | 160           | 230
  depth        | 36            | 62
  height       | 230           | 340
}

// The side that grows or shrinks to make up for this one.
pub fn Side.partner(self) -> Side {
  if self == :height { :depth } else { :height }
}

pub fn Side.size_today(self) -> Int { today.along(self) / 10 }

pub fn Carton.along(self, side: Side) -> Tenths {
  match side {
    :width => @width
    :depth => @depth
    :height => @height
  }
}

pub fn Carton.volume(self) -> Int { @width * @depth * @height }

// One side of the carton, and the size in millimeters that it has been dragged to.
pub type Resize { pub readonly side: Side, pub readonly size: Int }
  where side.smallest <= size <= side.largest

// A drag that goes past either end of the side's range stops there.
pub fn Resize.new(side: Side, size: Int) -> Resize {
  claim result.side == side
  claim if side.smallest <= size <= side.largest { result.size == size }

  Resize { side, size: size.clamp(side.smallest, side.largest) }
}

pub fn Resize.unchanged(side: Side) -> Resize { Resize(side, side.size_today()) }

// How many millimeters larger the side is than today.
pub fn Resize.change(self) -> Int { @size - @side.size_today() }

pub fn Resize.carton(self) -> Carton {
  claim result.along(@side) == @size * 10
  claim every other: Side {
    other == @side or other == @side.partner() or result.along(other) == today.along(other)
  }

  // The cereal always fits, and the carton never gains more than 0.3% of air.
  claim today.volume() <= result.volume()
  claim result.volume() * 1000 <= today.volume() * 1003

  dragged = @size * 10
  partner = (today.along(@side) * today.along(@side.partner())).ceil_div(dragged)
  match @side {
    :width => Carton { ..today, width: dragged, height: partner }
    :depth => Carton { ..today, depth: dragged, height: partner }
    :height => Carton { ..today, height: dragged, depth: partner }
  }
}
