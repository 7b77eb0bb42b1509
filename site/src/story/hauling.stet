// The chapters on one truck, and on all the trucks that the order needs.
import ../choices
import ../rules/limits { max_truck_grams }
import ../words
import ./advice { Advice }
import ./gauge { Gauge }
import ./settings { CerealChoice }

pub view TruckChapter() {
  yours = choices.yours
  capacity = yours.pallets_per_truck

  <section id="truck">
    <h2>"Every gap rides along"</h2>
    <p>
      "A trailer takes "
      <b>"{capacity.count} full pallets"</b>
      ", and is limited by "
      <b>{words.limit_names(capacity)}</b>
      ". Whatever room one pallet wastes, the truck wastes {capacity.count} times."
    </p>
    <Gauge
      limit={:floor_space}
      capacity={capacity}
      used={capacity.count}
      allowed={yours.trailer.count()}
    />
    <Gauge
      limit={:weight}
      capacity={capacity}
      used={yours.truck_grams()}
      allowed={max_truck_grams}
    />
    <p>
      "A full truck carries {yours.packing().count()} × {yours.cases_per_layer.count} × "
      "{yours.layers.count} × {capacity.count} = "
      <b>"{yours.cartons_per_truck().with_commas()} cartons"</b>
      ", {against_today(yours.cartons_per_truck() - choices.todays.cartons_per_truck())}."
    </p>
    if choices.product == :ours {
      <p>
        "Light cereal runs out of room, and heavy cereal runs out of weight. "
        "Each carton now weighs {yours.packing().grams.with_commas()} g. Try another filling."
      </p>
      <CerealChoice/>
    } else {
      <p>
        "Light goods run out of room, and heavy goods run out of weight. "
        "Each of your cartons weighs {words.grams(yours.packing().grams)}."
      </p>
    }
  </section>
}

pub view OrderChapter() {
  (yours, todays) = (choices.yours, choices.todays)
  dollars = yours.dollars_per_year() - todays.dollars_per_year()

  <section id="order">
    <h2>"Trucks come whole too"</h2>
    <p>
      "Each week the stores order {yours.terms.order.with_commas()} cartons. That’s "
      <b>"{yours.cases().with_commas()} cases"</b>
      " on "
      <b>"{yours.pallets().with_commas()} pallets"</b>
      ", which need "
      <b>{words.trucks(yours.trucks())}</b>
      ", {against_today(yours.trucks() - todays.trucks())}."
    </p>
    if yours.has_rider() {
      <p id="rider">
        "The last pallet is short, with {yours.last_pallet_cases().with_noun("case", "cases")}, and weighs only {words.kg(yours.last_pallet_grams())}. "
        "It rides along with the last truck’s {yours.pallets_per_truck.count} full ones, so that truck has "
        <b>"{yours.pallets_per_truck.count + 1} pallets"</b>
        " and weighs "
        <b>{words.kg(yours.truck_grams() + yours.last_pallet_grams())}</b>
        "."
      </p>
    }
    <p>
      "A trip costs {words.dollars(yours.terms.trip)}, however full the trailer is. "
      if dollars == 0 {
        "So your box adds nothing to the freight bill."
      } else {
        "So your box {if dollars > 0 { "costs an extra" } else { "saves" }} "
        <b>"{words.dollars(dollars.abs())} a year"</b>
        ", and delivers just the same {if choices.product == :ours { "cereal" } else { "goods" }}."
      }
    </p>
    <Advice stake={:truck}/>
  </section>
}

fn against_today(change: Int) -> Text {
  if change == 0 { return "the same as today" }
  "{change.abs().with_commas()} {if change > 0 { "more" } else { "fewer" }} than today"
}
