// The carton, and how it keeps its volume while one side is dragged.
import ./own_box { OwnBox }

// A carton is measured in tenths of a millimeter, since whole ones are too coarse to hold its
// volume steady. Everything larger than a carton is measured in whole millimeters.
pub type Tenths = Int where 300 <= it <= 5000

pub data Carton { width: Tenths, depth: Tenths, height: Tenths }

pub table Side | our_smallest: Int | our_largest: Int {
  width        | 160               | 230
  depth        | 36                | 62
  height       | 230               | 340
}

// The side that grows or shrinks to make up for this one.
pub fn Side.partner(self) -> Side {
  if self == :height { :depth } else { :height }
}

pub fn Carton.along(self, side: Side) -> Tenths {
  match side {
    :width => @width
    :depth => @depth
    :height => @height
  }
}

pub fn Carton.volume(self) -> Int { @width * @depth * @height }

// Whose box the story is about.
pub type Product = ours | own(OwnBox)

// The carton that ships today, which every other size is compared with.
pub fn Product.today(self) -> Carton {
  match self {
    :ours => Carton { width: 1930, depth: 460, height: 2800 }
    :own(box) => Carton { width: 10 * box.width, depth: 10 * box.depth, height: 10 * box.height }
  }
}

pub fn Product.size_today(self, side: Side) -> Int { @today().along(side) / 10 }

// Each side can be dragged between these sizes, in millimeters.
pub fn Product.smallest(self, side: Side) -> Int {
  if self is :ours { side.our_smallest } else { @size_today(side) - @size_today(side) / 5 }
}

pub fn Product.largest(self, side: Side) -> Int {
  if self is :ours { side.our_largest } else { @size_today(side) + @size_today(side) / 5 }
}

// One side of a product's carton, and the size in millimeters that it has been dragged to.
pub type Resize { pub readonly product: Product, pub readonly side: Side, pub readonly size: Int }
  where product.smallest(side) <= size <= product.largest(side)

// A drag that goes past either end of the side's range stops there.
pub fn Resize.new(side: Side, size: Int, product: Product = :ours) -> Resize {
  claim result.product == product and result.side == side
  claim if product.smallest(side) <= size <= product.largest(side) { result.size == size }

  Resize { product, side, size: size.clamp(product.smallest(side), product.largest(side)) }
}

pub fn Resize.unchanged(side: Side, product: Product = :ours) -> Resize {
  Resize(side, product.size_today(side), product: product)
}

pub fn Resize.smallest(self) -> Int { @product.smallest(@side) }
pub fn Resize.largest(self) -> Int { @product.largest(@side) }
pub fn Resize.size_today(self) -> Int { @product.size_today(@side) }

// How many millimeters larger the side is than today.
pub fn Resize.change(self) -> Int { @size - @size_today() }

pub fn Resize.carton(self) -> Carton {
  claim result.along(@side) == @size * 10
  claim if @change() == 0 { result == @product.today() }
  claim every other: Side {
    other == @side
      or other == @side.partner()
      or result.along(other) == @product.today().along(other)
  }

  // The contents always fit, and the carton never gains more than 0.3% of air.
  claim @product.today().volume() <= result.volume()
  claim result.volume() * 1000 <= @product.today().volume() * 1003

  // No side of a client's box shrinks by more than a fifth, or grows by more than a quarter.
  claim every side: Side {
    if @product is :own(_) {
      4 * @product.today().along(side) <= 5 * result.along(side)
        and 4 * result.along(side) <= 5 * @product.today().along(side) + 3
    }
  }

  (today, dragged) = (@product.today(), @size * 10)
  partner = (today.along(@side) * today.along(@side.partner())).ceil_div(dragged)

  spec face = today.along(@side) * today.along(@side.partner())

  // The partner stays above 33.3 mm, so the tenth that rounding may add is under 0.3% of it.
  prove 1000 * dragged <= 3 * face
  prove face <= partner * dragged and partner * dragged * 1000 <= face * 1003
  if @product is :own(_) {
    proof partner_keeps_near(today.along(@side), today.along(@side.partner()), dragged, partner)
  }

  match @side {
    :width => Carton { ..today, width: dragged, height: partner }
    :depth => Carton { ..today, depth: dragged, height: partner }
    :height => Carton { ..today, height: dragged, depth: partner }
  }
}

proof fn partner_keeps_near(side: Tenths, partner: Tenths, dragged: Int, moved: Int) {
  require 4 * side <= 5 * dragged <= 6 * side
  require (moved - 1) * dragged < side * partner <= moved * dragged
  claim 4 * partner <= 5 * moved and 4 * moved <= 5 * partner + 3
}
