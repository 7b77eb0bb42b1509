// The rules that a client's box has to pass, whether it comes from the form or a link.
import unicode
import ./cases { empty_case_grams, wall }
import ./own_box { OwnBox }
import ./typing { whole_number }

pub const longest_name = 20
pub const smallest_case = 150
pub const largest_case = 600
pub const heaviest_case_grams = 25_000

pub table Figure | least: Int | most: Int {
  width          | 100        | 300
  depth          | 40         | 120
  height         | 150        | 400
  grams          | 100        | 2000
  across         | 1          | 4
  deep           | 1          | 12
}

// A box as it was typed. A part that's missing is blank.
pub data Draft {
  name: Text,
  width: Text,
  depth: Text,
  height: Text,
  grams: Text,
  across: Text,
  deep: Text,
}

pub fn Draft.typed(self, figure: Figure) -> Str {
  match figure {
    :width => @width
    :depth => @depth
    :height => @height
    :grams => @grams
    :across => @across
    :deep => @deep
  }
}

fn Draft.number(self, figure: Figure) -> Int? { whole_number(@typed(figure)) }

// A case's fault holds the figure that's at fault.
pub type Fault = name | figure(Figure) | case_length(Int) | case_width(Int) | case_grams(Int)

pub type Judgment = accepted(OwnBox) | refused(List<Fault>)

pub fn judge(draft: Draft) -> Judgment {
  // A box is refused just when it has a fault, and then every fault is named.
  claim match result {
    :accepted(_) => every fault: Fault { not has_fault(draft, fault) }
    :refused(faults) => not faults.is_empty()
      and (every fault: Fault { faults.has(fault) == has_fault(draft, fault) })
  }

  // Nothing is rounded or clamped, and nothing comes from another box.
  claim if result is :accepted(box) {
    box.name == unicode.trim(draft.name)
      and (draft.number(:width) == box.width and draft.number(:depth) == box.depth)
      and (draft.number(:height) == box.height and draft.number(:grams) == box.grams)
      and (draft.number(:across) == box.across and draft.number(:deep) == box.deep)
  }

  faults = name_faults(draft) + figure_faults(draft) + case_faults(draft)
  if not faults.is_empty() { return :refused(faults) }
  :accepted(OwnBox {
    name: unicode.trim(draft.name),
    width: draft.sound(:width),
    depth: draft.sound(:depth),
    height: draft.sound(:height),
    grams: draft.sound(:grams),
    across: draft.sound(:across),
    deep: draft.sound(:deep),
  })
}

fn Draft.sound(self, figure: Figure) -> Int {
  @number(figure) else panic("a figure that has no fault is a number")
}

// A letter with its accents counts as one character, and so does an emoji.
fn name_faults(draft: Draft) -> List<Fault> {
  claim every fault: Fault {
    result.has(fault) == (fault is :name and has_fault(draft, fault))
  }

  if 1 <= unicode.grapheme_count(unicode.trim(draft.name)) <= longest_name { [] } else { [:name] }
}

fn figure_faults(draft: Draft) -> List<Fault> {
  claim every fault: Fault {
    result.has(fault) == (fault is :figure(_) and has_fault(draft, fault))
  }

  Figure.all
    .filter(figure => not (draft.number(figure) is some(n) and figure.least <= n <= figure.most))
    .map(figure => Fault.figure(figure))
}

// The case is judged wherever there are numbers to build it from, even if they have faults too.
fn case_faults(draft: Draft) -> List<Fault> {
  claim every fault: Fault {
    result.has(fault)
      == (fault is :case_length(_) | :case_width(_) | :case_grams(_) and has_fault(draft, fault))
  }

  (across, deep) = (draft.number(:across), draft.number(:deep))
  var faults = List<Fault>()
  if total(across, draft.number(:width), 2 * wall) is some(length) and not is_case_side(length) {
    faults.push(:case_length(length))
  }

  if total(deep, draft.number(:depth), 2 * wall) is some(width) and not is_case_side(width) {
    faults.push(:case_width(width))
  }

  if total(total(across, deep, 0), draft.number(:grams), empty_case_grams) is some(grams)
      and grams > heaviest_case_grams {
    faults.push(:case_grams(grams))
  }

  faults
}

fn is_case_side(size: Int) -> Bool { smallest_case <= size <= largest_case }

// What so many cartons come to, with the case's own share. It's none if it's too large to work out.
fn total(count: Int?, each_one: Int?, case: Int) -> Int? {
  (try (try count).checked_mul(try each_one)).checked_add(case)
}

// The form's rules, with their figures written out again so that a slip in the code's can't hide.
spec fn has_fault(draft: Draft, fault: Fault) -> Bool {
  (across, deep) = (draft.number(:across), draft.number(:deep))
  match fault {
    :name => not (1 <= unicode.grapheme_count(unicode.trim(draft.name)) <= 20)
    :figure(:width) => not is_within(draft.number(:width), 100, 300)
    :figure(:depth) => not is_within(draft.number(:depth), 40, 120)
    :figure(:height) => not is_within(draft.number(:height), 150, 400)
    :figure(:grams) => not is_within(draft.number(:grams), 100, 2000)
    :figure(:across) => not is_within(across, 1, 4)
    :figure(:deep) => not is_within(deep, 1, 12)
    :case_length(size) => is_bad_side(size, across, draft.number(:width))
    :case_width(size) => is_bad_side(size, deep, draft.number(:depth))
    :case_grams(grams) => across is some(a)
      and deep is some(d)
      and draft.number(:grams) is some(g)
      and grams == a * d * g + 300
      and grams > 25_000
  }
}

spec fn is_within(number: Int?, least: Int, most: Int) -> Bool {
  number is some(n) and least <= n <= most
}

spec fn is_bad_side(size: Int, count: Int?, carton: Int?) -> Bool {
  count is some(n) and carton is some(mm) and size == n * mm + 10 and not (150 <= size <= 600)
}
