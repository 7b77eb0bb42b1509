// Figures that several of the rules' tests share.
import ./own_box { OwnBox }

pub const oat_crunch_box = OwnBox {
  name: "Oat Crunch",
  width: 196,
  depth: 72,
  height: 295,
  grams: 540,
  across: 2,
  deep: 6,
}

// Every case of our own box has its length and its width in this range. A client's may not.
pub type OurCaseSide = Int where 170 <= it <= 510
