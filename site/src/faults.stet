// The words for a client's figures, and for what's wrong with them.
import ./rules/drafts {
  Draft, Fault, Figure, heaviest_case_grams, largest_case, longest_name, smallest_case,
}
import ./words

pub table label(figure: Figure) -> Str {
  :width  => "width"
  :depth  => "depth"
  :height => "height"
  :grams  => "weight"
  :across => "cartons across"
  :deep   => "cartons deep"
}

// As in "100 to 2,000 g".
pub fn range(figure: Figure) -> Text {
  most = match figure {
    :width | :depth | :height => words.mm(figure.most)
    :grams => words.grams(figure.most)
    :across | :deep => "{figure.most}"
  }

  "{figure.least} to {most}"
}

// A link can say anything, so this never repeats the draft's own text.
pub fn describe(fault: Fault, draft: Draft) -> Text {
  match fault {
    :name if draft.name.is_blank() =>
      "The name is missing, and must be 1 to {longest_name} characters."
    :name => "The name must be 1 to {longest_name} characters."
    :figure(figure) if draft.typed(figure).is_blank() =>
      "The {subject(figure)} is missing, and must be {range(figure)}."
    :figure(figure) => "The {subject(figure)} must be {range(figure)}, as a whole number."
    :case_length(size) => case_side("length", size)
    :case_width(size) => case_side("width", size)
    :case_grams(grams) => "The case’s weight would be {words.exact_kg(grams)}, and must be {words.kg(heaviest_case_grams)} at most."
  }
}

fn subject(figure: Figure) -> Text {
  if figure is :across | :deep { "number of {label(figure)}" } else { label(figure) }
}

fn case_side(name: Str, size: Int) -> Text {
  "The case’s {name} would be {words.mm(size)}, and must be {smallest_case} to {words.mm(largest_case)}."
}
