// How the page writes its numbers, and its words for the rules' terms.
import ./rules/carton { Carton, Side }

pub fn mm(size: Int) -> Text { "{size.with_commas()} mm" }

pub fn tenths_as_mm(tenths: Int) -> Text {
  if tenths % 10 == 0 { mm(tenths / 10) } else { "{tenths / 10}.{tenths % 10} mm" }
}

pub fn liters(box: Carton) -> Text { (F64(box.volume()) / 1e9).to_fixed(2) }

pub fn signed(number: Int) -> Text {
  if number < 0 { "−{number.abs().with_commas()}" } else { "+{number.with_commas()}" }
}

pub table side_label(side: Side) -> Str {
  :width  => "Width"
  :depth  => "Depth"
  :height => "Height"
}

expect tenths_as_mm(2758) == "275.8 mm" and tenths_as_mm(460) == "46 mm"
expect signed(-4368) == "−4,368" and signed(3) == "+3"
