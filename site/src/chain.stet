// The count at every level, side by side. Each is also the way to its chapter.
import ./choices
import ./reading { Chapter }
import ./rules/shipment { Shipment }
import ./words

fn figure(chapter: Chapter, plan: Shipment) -> (Text, Text) {
  match chapter {
    :carton => (words.liters(plan.resize.carton()), "liters")
    :case => ("{plan.terms.pack.count()}", "cartons")
    :layer => ("{plan.layer.count()}", "cases")
    :pallet => ("{plan.layers.count}", "layers")
    :truck => ("{plan.pallets_per_truck.count}", "pallets")
    :order => ("{plan.trucks()}", if plan.trucks() == 1 { "truck" } else { "trucks" })
  }
}

// How a level's count differs from today's.
fn difference(chapter: Chapter, yours: Shipment, todays: Shipment) -> Int {
  match chapter {
    :carton | :case => 0
    :layer => yours.layer.count() - todays.layer.count()
    :pallet => yours.layers.count - todays.layers.count
    :truck => yours.pallets_per_truck.count - todays.pallets_per_truck.count
    :order => yours.trucks() - todays.trucks()
  }
}

pub view Chain() {
  <nav aria-label="Levels">
    for chapter in Chapter.all {
      (number, unit) = figure(chapter, choices.yours)
      change = difference(chapter, choices.yours, choices.todays)
      gain = if chapter == :order { -change } else { change }
      <button
        id="to-{chapter.name}"
        class="plain"
        class.better={gain > 0}
        class.worse={gain < 0}
        aria-current={if chapter == reading.chapter { "step" }}
        on.click={reading.go_to(chapter)}
      >
        <small>
          {chapter.title} if change != 0 { <i>{words.signed(change)}</i> }
        </small> " "
        <b>{number}</b> " "
        <span>{unit}</span>
      </button>
    }
  </nav>
}
