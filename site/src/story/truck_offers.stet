// What the opening offers for a client's box, since three millimeters may do nothing to it.
import ../choices
import ../rules/offers
import ../rules/shipment { Shipment }
import ../words
import ./advice { Win }

live found = offers.find(choices.product, choices.terms)

// These are only drawn at today's size, so a win's costs are counted from today's box.
pub view TruckOffers() {
  <div class="offers">
    <p id="adding">
      if @found.adding is some(plan) {
        "A {plan.resize.side.name} of " <advice.SizeLink resize={plan.resize}/> " {effect(plan)}."
      } else {
        "No change on any side’s chart adds a truck."
      }
    </p>
    <p id="saving">
      if @found.saving is some(plan) {
        "A {plan.resize.side.name} of "
        <Win plan={plan} if_free=", at no cost.">" {effect(plan)}"</Win>
      } else {
        "No change on any side’s chart saves a truck."
      }
    </p>
  </div>
}

// As in "saves 3 trucks and $218,400 a year".
fn effect(plan: Shipment) -> Text {
  trucks = advice.change(choices.todays, plan, :truck) else panic("an offer adds or saves trucks")
  dollars = (plan.dollars_per_year() - choices.todays.dollars_per_year()).abs()
  "{trucks} and {words.dollars(dollars)} a year"
}
