// The corrugated case that cartons are shipped in.
import ./carton { Carton, Product }

// The board and its clearance take this many millimeters on each of the case's six sides.
pub const wall = 5

pub const empty_case_grams = 300

// The cases that our own box comes in.
pub table Pack | across: Int | deep: Int {
  eight        | 1           | 8
  twelve       | 2           | 6
  sixteen      | 2           | 8
}

pub fn Pack.count(self) -> Int { @across * @deep }

// The weight is that of one full carton.
pub table Cereal | label: Str | grams: Int {
  flakes         | "Flakes"   | 400
  granola        | "Granola"  | 950
  muesli         | "Muesli"   | 1250
}

// Cartons stand upright in a case, `across` of them side by side and `deep` of them face to back.
// Each weighs `grams`.
pub data Packing {
  across: Int where 1 <= it <= 4,
  deep: Int where 1 <= it <= 12,
  grams: Int where 100 <= it <= 2000,
}

pub fn Packing.count(self) -> Int { @across * @deep }

// A client's box brings its own case and weight, which outrank our choices.
pub fn packing(product: Product, pack: Pack, cereal: Cereal) -> Packing {
  match product {
    :ours => Packing { across: pack.across, deep: pack.deep, grams: cereal.grams }
    :own(box) => Packing { across: box.across, deep: box.deep, grams: box.grams }
  }
}

// A client's case is limited at today's size, and may pass those limits as it's dragged.
pub type CaseSide = Int where 100 <= it <= 750
pub type CaseGrams = Int where 400 <= it <= 25_000

// These are the outside measurements. The length runs along the cartons' width.
pub data Case { length: CaseSide, width: CaseSide, height: CaseSide, grams: CaseGrams }

pub fn case_for(resize: carton.Resize, pack: Pack, cereal: Cereal) -> Case {
  claim never panics
  spec packed = packing(resize.product, pack, cereal)
  claim is_snug(result.length, packed.across * resize.carton().width)
  claim is_snug(result.width, packed.deep * resize.carton().depth)
  claim is_snug(result.height, resize.carton().height)
  claim result.grams == packed.count() * packed.grams + empty_case_grams

  // No case is so dense that a pallet couldn't bear one layer within 1,000 kg.
  claim 4 * result.grams <= 3 * (result.length * result.width)

  Carton { width, depth, height } = resize.carton()
  Packing { across, deep, grams } = packing(resize.product, pack, cereal)
  Case {
    length: around(across * width),
    width: around(deep * depth),
    height: around(height),
    grams: across * deep * grams + empty_case_grams,
  }
}

fn around(tenths: Int) -> Int { tenths.ceil_div(10) + 2 * wall }

// The cartons fit between the walls, with less than a millimeter to spare.
spec fn is_snug(outside: Int, tenths: Int) -> Bool { 0 <= (outside - 2 * wall) * 10 - tenths < 10 }
