import ../rules/carton { Resize, Side }
import ../rules/cases { Cereal, Pack }
import ../rules/own_box { OwnBox }
import ../rules/shipment { Pallet, Terms }
import ../rules/staircase { Staircase }

test "at 1,000 kg, even our box's largest fleets are drawn truck by truck" (
  side: Side,
  pack: Pack,
  cereal: Cereal,
  pallet: Pallet,
) {
  terms = Terms { pack, cereal, pallet, height_limit: 1600, order: 150_000 }
  for step in Staircase(side, terms).steps { expect method_for(:truck, step) == :drawn }
}

test "even our box's fullest stacks and trucks are drawn piece by piece" (
  side: Side,
  pack: Pack,
  pallet: Pallet,
) {
  terms = Terms { pack, pallet, height_limit: each(1600, 2600), weight_limit: 1500 }
  for step in Staircase(side, terms).steps {
    expect crowd(:layer, step) <= 135 and method_for(:layer, step) == :drawn
    expect crowd(:pallet, step) <= 520 and method_for(:pallet, step) == :drawn
  }
}

test "our truck is drawn, though a client's with the same figures is stamped" {
  twin = OwnBox {
    name: "My box",
    width: 193,
    depth: 46,
    height: 280,
    grams: 400,
    across: 2,
    deep: 6,
  }

  ours = shipment.plan(Resize.unchanged(:width), Terms {})
  hers = shipment.plan(Resize.unchanged(:width, product: :own(twin)), Terms {})
  expect crowd(:pallet, ours) == 260 and method_for(:pallet, ours) == :drawn
  expect crowd(:pallet, hers) == 260 and method_for(:pallet, hers) == :stamped
}

test "a client's truck is drawn up to 160 columns" {
  expect [160, 161].map(columns => by_crowd(:pallet, false, columns)) == [:drawn, :stamped]
}
