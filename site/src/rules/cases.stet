// The corrugated case that cartons are shipped in.
import ./carton { Carton }

// The board and its clearance take this many millimeters on each of the case's six sides.
pub const wall = 5

pub const empty_case_grams = 300

// Cartons stand upright in a case, `across` of them side by side and `deep` of them face to back.
pub table Pack | across: Int | deep: Int {
  eight        | 1           | 8
  twelve       | 2           | 6
  sixteen      | 2           | 8
}

pub fn Pack.count(self) -> Int { @across * @deep }

// The weight is that of one full carton.
pub table Cereal | label: Str | grams: Int {
  flakes         | "Flakes"   | 400
  granola        | "Granola"  | 950
  muesli         | "Muesli"   | 1250
}

pub type CaseSide = Int where 100 <= it <= 600
pub type CaseGrams = Int where 1000 <= it <= 25_000

// These are the outside measurements. The length runs along the cartons' width.
pub data Case { length: CaseSide, width: CaseSide, height: CaseSide, grams: CaseGrams }

pub fn case_for(resize: carton.Resize, pack: Pack, cereal: Cereal) -> Case {
  claim never panics
  claim is_snug(result.length, pack.across * resize.carton().width)
  claim is_snug(result.width, pack.deep * resize.carton().depth)
  claim is_snug(result.height, resize.carton().height)
  claim result.grams == pack.count() * cereal.grams + empty_case_grams

  // No case is so dense that a pallet couldn't bear one layer.
  claim 4 * result.grams <= 3 * (result.length * result.width)

  Carton { width, depth, height } = resize.carton()
  Case {
    length: around(pack.across * width),
    width: around(pack.deep * depth),
    height: around(height),
    grams: pack.count() * cereal.grams + empty_case_grams,
  }
}

fn around(tenths: Int) -> Int { tenths.ceil_div(10) + 2 * wall }

// The cartons fit between the walls, with less than a millimeter to spare.
spec fn is_snug(outside: Int, tenths: Int) -> Bool { 0 <= (outside - 2 * wall) * 10 - tenths < 10 }
