// How the page writes its numbers, and its words for the rules' terms.
import ./rules/carton { Product }
import ./rules/limits { Capacity }
import ./rules/numeric_terms { Unit }

// A no-break space keeps each number on the same line as its unit.
pub fn mm(size: Int) -> Text { "{size.with_commas()}\u{a0}mm" }

pub fn tenths_as_mm(tenths: Int) -> Text { "{decimal(tenths)}\u{a0}mm" }

// Tenths are kept, so that a load that's just over its limit doesn't read as equal to it.
pub fn kg(grams: Int) -> Text { "{decimal(grams.ceil_div(100))}\u{a0}kg" }

pub fn exact_kg(grams: Int) -> Text {
  var text = "{(grams / 1000).with_commas()}.{(grams % 1000).zero_pad(3)}"
  while text.ends_with("0") { text.truncate(text.size - 1) }
  "{text.strip_suffix(".") else text}\u{a0}kg"
}

pub fn grams(weight: Int) -> Text { "{weight.with_commas()}\u{a0}g" }

fn decimal(tenths: Int) -> Text {
  whole = (tenths / 10).with_commas()
  if tenths % 10 == 0 { whole } else { "{whole}.{tenths % 10}" }
}

// This is what today's carton holds, since the air that a drag adds could change its last digit.
pub fn liters(product: Product) -> Text {
  volume = F64(product.today().volume()) / 1e9
  volume.to_fixed(if volume < 10.0 { 2 } else { 1 })
}

pub fn layers(count: Int) -> Text { count.with_noun("layer", "layers") }

pub fn trucks(count: Int) -> Text { count.with_noun("truck", "trucks") }

pub fn dollars(amount: Int) -> Text { "${amount.with_commas()}" }

pub fn amount(number: Int, unit: Unit) -> Text {
  match unit {
    :mm => mm(number)
    :kg => "{number.with_commas()}\u{a0}kg"
    :cartons => number.with_commas()
    :dollars => dollars(number)
  }
}

pub fn signed(number: Int) -> Text {
  if number < 0 { "−{number.abs().with_commas()}" } else { "+{number.with_commas()}" }
}

pub fn limit_names(capacity: Capacity) -> Text {
  capacity.limits.map(limit => limit.label).join(" and ")
}

pub fn listed(parts: [Text]) -> Text {
  if parts.size < 2 { return parts.join("") }
  "{parts[..parts.size - 1].join(", ")} and {parts[parts.size - 1]}"
}

pub fn capitalized(text: Str) -> Text { "{text[..1].upper_ascii()}{text[1..]}" }

expect tenths_as_mm(2758) == "275.8\u{a0}mm" and tenths_as_mm(460) == "46\u{a0}mm"
expect kg(1_000_200) == "1,000.2\u{a0}kg" and kg(382_000) == "382\u{a0}kg"
expect exact_kg(25_020) == "25.02\u{a0}kg" and exact_kg(30_000) == "30\u{a0}kg"
expect listed(["a"]) == "a" and listed(["a", "b", "c"]) == "a, b and c"
expect signed(-4368) == "−4,368" and signed(3) == "+3"
