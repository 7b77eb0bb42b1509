import ./sample_boxes { oat_crunch_box }

const oat_crunch = Draft {
  name: "Oat Crunch",
  width: "196",
  depth: "72",
  height: "295",
  grams: "540",
  across: "2",
  deep: "6",
}

// Its case is 600 mm each way, and weighs just 25 kg.
const brim_full = Draft { ..oat_crunch, width: "295", depth: "59", grams: "1,235", deep: "10" }

fn faults_of(draft: Draft) -> List<Fault> {
  if judge(draft) is :refused(faults) { faults } else { [] }
}

test "a sound box is taken just as it was typed, with its name trimmed" {
  expect judge(Draft { ..oat_crunch, name: "\u{a0} Oat Crunch " }) == :accepted(oat_crunch_box)
}

test "a case may reach its limits, and each one that it passes is named with its figure" {
  expect faults_of(brim_full) == []
  expect faults_of(Draft { ..brim_full, width: "296", depth: "60", grams: "1236" })
    == [:case_length(602), :case_width(610), :case_grams(25_020)]
  expect faults_of(Draft { ..oat_crunch, width: "140", depth: "70", across: "1", deep: "2" }) == []
  expect faults_of(Draft { ..oat_crunch, width: "139", depth: "69", across: "1", deep: "2" })
    == [:case_length(149), :case_width(148)]
}

test "one fault doesn't hide another" {
  expect faults_of(Draft { ..oat_crunch, name: " ", width: "195.5" }) == [:name, :figure(:width)]
  expect faults_of(Draft { ..oat_crunch, width: "301", grams: "", deep: "9" })
    == [:figure(:width), :figure(:grams), :case_length(612), :case_width(658)]
}

test "a name has 1 to 20 characters, however many bytes they take" {
  letter = each("a", "é", "e\u{301}", "茶", "👩\u{200d}🌾")
  expect faults_of(Draft { ..oat_crunch, name: letter }) == []
  expect faults_of(Draft { ..oat_crunch, name: " {letter.repeat(20)} " }) == []
  expect faults_of(Draft { ..oat_crunch, name: letter.repeat(21) }) == [:name]
}

test "numbers that are too large to build a case from are refused" {
  huge = "9".repeat(each(12, 18, 40))
  expect faults_of(Draft { ..oat_crunch, width: huge, grams: huge, across: huge })
    == [:figure(:width), :figure(:grams), :figure(:across)]
}
