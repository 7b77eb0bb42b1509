// The count at every level, side by side. Each is also the way to its chapter.
import ./choices
import ./reading { Chapter }
import ./rules/shipment { Shipment }
import ./words

fn figure(chapter: Chapter, plan: Shipment) -> (Text, Text) {
  match chapter {
    :carton => (words.liters(plan.resize.carton()), "liters")
    :case => ("{plan.terms.pack.count()}", "cartons")
    :layer => ("{plan.layer.count()}", "cases")
    :pallet => ("{plan.layers.count}", "layers")
    :truck => ("{plan.pallets_per_truck.count}", "pallets")
    :order => ("{plan.trucks()}", if plan.trucks() == 1 { "truck" } else { "trucks" })
  }
}

pub view Chain() {
  <nav aria-label="Levels">
    for chapter in Chapter.all {
      (number, unit) = figure(chapter, choices.yours)
      <button
        id="to-{chapter.name}"
        class="plain"
        aria-current={if chapter == reading.chapter { "step" }}
        on.click={reading.go_to(chapter)}
      >
        <small>{chapter.title}</small> " " <b>{number}</b> " " <span>{unit}</span>
      </button>
    }
  </nav>
}
