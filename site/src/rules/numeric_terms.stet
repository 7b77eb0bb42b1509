// The four terms that are numbers. The rules' types, the last chapter's controls and the page's
// address all go by this table.

pub type Unit = mm | kg | cartons | dollars

// `query` is the term's name in a link. One that has a `notch` has a slider, which moves by that.
pub table NumericTerm | label: Str | query: Str | unit: Unit | least: Int | most: Int
    | notch: Int? {
  height_limit | "Height limit"        | "ceiling" | :mm      | 1600   | 2600    | 10
  weight_limit | "Pallet weight limit" | "maxkg"   | :kg      | 250    | 1500    | none
  order        | "Weekly cartons"      | "order"   | :cartons | 10_000 | 150_000 | 1000
  trip         | "Cost of a trip"      | "trip"    | :dollars | 100    | 20_000  | none
}

// The tallest and the heaviest that a loaded pallet may be, with the pallet itself.
pub type HeightLimit = Int
  where NumericTerm.height_limit.least <= it <= NumericTerm.height_limit.most

pub type WeightLimit = Int
  where NumericTerm.weight_limit.least <= it <= NumericTerm.weight_limit.most

// A week's order, and what one truck's trip costs.
pub type Order = Int where NumericTerm.order.least <= it <= NumericTerm.order.most
pub type TripCost = Int where NumericTerm.trip.least <= it <= NumericTerm.trip.most
