// The first two chapters, on the carton and its case.
import icons { Icon }
import ../box_form { OwnBoxButton }
import ../choices
import ../reading
import ../rules/cases
import ../words
import ./convoy { Convoy }
import ./truck_offers { TruckOffers }

pub view CartonChapter() {
  (side, box) = (choices.side, choices.resize.carton())
  is_unchanged = choices.resize.change() == 0
  has_offers = is_unchanged and choices.product != :ours

  // The tabindex catches the focus when a button takes itself away.
  <section id="carton" tabindex="-1">
    <h1>"Three Millimeters, " <em>"One Truck"</em></h1>
    <p class="lead">
      if choices.product is :own(own) {
        "No shopper will notice a few millimeters on a box of "
        <bdi>{own.name}</bdi>
        ". The loading dock may."
      } else {
        "No shopper will notice three millimeters on a cereal box. The loading dock will."
      }
    </p>
    <Convoy trucks={choices.yours.trucks()} usual={choices.todays.trucks()}/>
    if has_offers { <TruckOffers/> }
    <div class="row">
      if not has_offers {
        <button
          class="primary"
          on.click={choices.set_size(
            choices.resize.size_today() + (if is_unchanged { 3 } else { 0 })
          )}
        >
          if is_unchanged { "Add 3 mm" } else { "Put it back" }
        </button>
      }
      <OwnBoxButton/>
      <button class="ghost" on.click={reading.go_to(:case)}>
        "Scroll to see why" <Icon name={icons.arrow_down}/>
      </button>
    </div>
    <p>
      "Drag the box’s {side.name}, now " <b>{words.mm(choices.resize.size)}</b>
      ". Its {side.partner().name} gives way, to "
      <b>{words.tenths_as_mm(box.along(side.partner()))}</b>
      ", so it always holds the same {words.liters(choices.product)} liters."
    </p>
  </section>
}

pub view CaseChapter() {
  (pack, case) = (choices.yours.packing(), choices.yours.case)

  <section id="case">
    <h2>"The case multiplies it"</h2>
    <p>
      "Cartons never travel alone. " <b>"{pack.count()} cartons"</b>
      " nest in a corrugated case, {pack.across} across and {pack.deep} deep, with {words.mm(cases.wall)} of wall all around."
    </p>
    <p>
      "So a millimeter on the carton’s width is {words.mm(pack.across)} on the case, and a millimeter on its depth is {words.mm(pack.deep)}. "
      "Your case measures " <b>"{case.length} × {case.width} × {case.height} mm"</b> "."
    </p>
    <p>
      "Nothing jumps yet, because a case can be cut to any size. It’s the last thing in this story that can."
    </p>
  </section>
}
