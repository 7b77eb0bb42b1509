// A client's own box.

// Sizes are in millimeters, and the weight is that of one full carton. drafts.stet has these limits
// too, to name the faults. They're written out here so that no slip there can let a box past them.
pub data OwnBox {
  name: Text,
  width: Int where 100 <= it <= 300,
  depth: Int where 40 <= it <= 120,
  height: Int where 150 <= it <= 400,
  grams: Int where 100 <= it <= 2000,
  across: Int where 1 <= it <= 4,
  deep: Int where 1 <= it <= 12,
}
  where 150 <= across * width + 10 <= 600
    and 150 <= deep * depth + 10 <= 600
    and across * deep * grams + 300 <= 25_000
