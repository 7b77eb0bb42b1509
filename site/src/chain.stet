// The count at every level, side by side. Each is also the way to its chapter.
import ./choices
import ./reading { Chapter }
import ./rules/shipment { Shipment }
import ./words

table Level | chapter: Chapter {
  carton    | :carton
  case      | :case
  layer     | :layer
  pallet    | :pallet
  truck     | :truck
  order     | :order
}

fn figure(level: Level, plan: Shipment) -> (Text, Text) {
  match level {
    :carton => (words.liters(plan.resize.product), "liters")
    :case => ("{plan.packing().count()}", "cartons")
    :layer => ("{plan.cases_per_layer.count}", "cases")
    :pallet => ("{plan.layers.count}", if plan.layers.count == 1 { "layer" } else { "layers" })
    :truck => ("{plan.pallets_per_truck.count}", "full pallets")
    :order => ("{plan.trucks()}", if plan.trucks() == 1 { "truck" } else { "trucks" })
  }
}

// How a level's count differs from today's.
fn difference(level: Level, yours: Shipment, todays: Shipment) -> Int {
  match level {
    :carton | :case => 0
    :layer => yours.cases_per_layer.count - todays.cases_per_layer.count
    :pallet => yours.layers.count - todays.layers.count
    :truck => yours.pallets_per_truck.count - todays.pallets_per_truck.count
    :order => yours.trucks() - todays.trucks()
  }
}

pub view Chain() {
  <nav aria-label="Levels">
    for level in Level.all {
      (number, unit) = figure(level, choices.yours)
      change = difference(level, choices.yours, choices.todays)
      gain = if level == :order { -change } else { change }
      <button
        id="to-{level.name}"
        class="plain"
        class.better={gain > 0}
        class.worse={gain < 0}
        aria-current={if level.chapter == reading.chapter { "step" }}
        on.click={reading.go_to(level.chapter)}
      >
        <small>
          {words.capitalized(level.name)} if change != 0 { <i>{words.signed(change)}</i> }
        </small> " "
        <b>{number}</b> " "
        <span>{unit}</span>
      </button>
    }
  </nav>
}
