// Pictures of cases on a pallet. The top of the pallet is at a height of 0.
import ../rules/layout { Footprint, Spot }
import ../rules/limits { deck_height }
import ../rules/shipment { Shipment, Terms }
import ../words
import ./camera { Camera, Point, Solid, framing }
import ./methods { method_for }
import ./ordering { back_to_front }
import ./repeats { Ink, Original, Repeat }
import ./shapes { Arriving, Cuboid, Label, Measure, Outline }

pub fn standing_on(spot: Spot, height: Int) -> Solid {
  Solid { ..over(spot.size, height), x: F64(spot.x), y: F64(spot.y) }
}

pub fn over(floor: Footprint, height: Int) -> Solid {
  Solid { length: F64(floor.length), width: F64(floor.width), height: F64(height) }
}

// There's room for a label below the pallet, and another to its right.
pub fn layer_camera(deck: Footprint) -> Camera {
  framing(
    Solid {
      y: -20.0,
      length: F64(deck.length) + 240.0,
      width: F64(deck.width) + 90.0,
      height: 0.0,
    },
    0.0,
    90.0,
  )
}

pub view LayerScene(camera: Camera, shipment: Shipment) {
  deck = over(shipment.layer.floor, 0)
  (right, front) = (deck.length + 30.0, deck.width + 30.0)
  spots = back_to_front(shipment.case_spots())

  // The writing shrinks to fit a small case.
  writing = min(1.0, F64(min(shipment.case.length, shipment.case.width)) / 170.0)

  <Deck camera={camera} deck={deck}/>
  for i, empty in shipment.layer.spots()[spots.size..] key i {
    <Outline camera={camera} solid={standing_on(empty, 0)}/>
  }
  for i, spot in spots key i {
    solid = standing_on(spot, shipment.case.height)
    <Arriving index={i} count={spots.size}>
      <ClosedCase camera={camera} solid={solid} is_turned={spot.is_turned}/>
      <g transform="{camera.onto(solid, :top)} translate({solid.length / 2.0} {solid.width / 2.0}) scale({writing})">
        <text class="tally" y="12">{i + 1}</text>
        if i == 0 or spot.is_turned != spots[i - 1].is_turned {
          <text class="footprint" y="68">"{spot.size.length} × {spot.size.width}"</text>
        }
      </g>
    </Arriving>
  }
  <Measure
    camera={camera}
    from={Point { y: front }}
    to={Point { x: deck.length, y: front }}
    placement={:below}
    text={words.mm(shipment.layer.floor.length)}
  />
  <Measure
    camera={camera}
    from={Point { x: right }}
    to={Point { x: right, y: deck.width }}
    placement={:right}
    text={words.mm(shipment.layer.floor.width)}
  />
}

pub fn pallet_camera(terms: Terms) -> Camera {
  near = framing(allowance(terms), 34.0, 18.0)

  // Under a low ceiling it would come so close that the limit's label had no room.
  Camera { ..near, scale: min(near.scale, 0.216) }
}

// All the room that a loaded pallet may take up.
fn allowance(terms: Terms) -> Solid {
  Solid { ..over(terms.pallet.deck(), terms.height_limit), z: -F64(deck_height) }
}

pub view PalletScene(camera: Camera, shipment: Shipment) {
  room = allowance(shipment.terms)
  foot = Point { x: -90.0, y: room.front(), z: room.z }

  <Stack camera={camera} shipment={shipment}/>
  <Measure
    camera={camera}
    from={foot}
    to={Point { ..foot, z: room.z + F64(shipment.pallet_height()) }}
    placement={:left}
    text={words.mm(shipment.pallet_height())}
  />
  <Label
    camera={camera}
    at={Point { x: room.right(), z: room.top() }}
    placement={:right}
    text="Limit {words.mm(shipment.terms.height_limit)}"
  />
}

// This is straight to the right, as the camera sees it.
const beside = Point { x: 1750.0, y: -1180.0 }

pub fn pair_camera(terms: Terms) -> Camera {
  centered = pallet_camera(terms).relative_to(Point { x: -beside.x / 2.0, y: -beside.y / 2.0 })

  // It steps back to make room for the labels, and farther if short pallets would be too wide.
  Camera { ..centered, scale: min(0.88 * centered.scale, 0.19) }
}

pub view PairScene(camera: Camera, todays: Shipment, yours: Shipment) {
  (room, second) = (allowance(yours.terms), camera.relative_to(beside))

  foot = Point { x: room.right(), y: room.front(), z: room.z }
  has_long_labels = max(todays.cases_per_pallet(), yours.cases_per_pallet()) >= 100

  <g class="todays" class.long-labels={has_long_labels}>
    <Stack camera={camera} shipment={todays} ink={:todays_layer}/>
    <Label
      camera={camera}
      at={foot}
      placement={:below}
      text="Today: {todays.cases_per_pallet()} cases"
    />
  </g>
  <g class="yours" class.long-labels={has_long_labels}>
    <Stack camera={second} shipment={yours}/>
    <Label
      camera={second}
      at={foot}
      placement={:below}
      text="Yours: {yours.cases_per_pallet()} cases"
    />
  </g>
}

view Stack(camera: Camera, shipment: Shipment, ink: Ink = :layer) {
  live spots = back_to_front(shipment.case_spots())

  (height, layers) = (shipment.case.height, shipment.layers.count)
  (method, bounds) = (method_for(:layer, shipment), over(shipment.layer.floor, height))
  room = allowance(shipment.terms)

  <Deck camera={camera} deck={room}/>
  <Original method={method} ink={ink} camera={camera} bounds={bounds}>
    <Tier camera={camera} spots={@spots} height={height}/>
  </Original>
  for layer in 0..layers {
    raised = camera.relative_to(Point { z: F64(layer * height) })
    <Arriving index={layer} count={layers}>
      <g class="tier">
        <Repeat method={method} ink={ink} camera={raised} bounds={bounds}>
          <Tier camera={raised} spots={@spots} height={height}/>
        </Repeat>
      </g>
    </Arriving>
  }
  <Outline camera={camera} solid={room}/>
}

view Tier(camera: Camera, spots: List<Spot>, height: Int) {
  for i, spot in spots key i {
    <ClosedCase camera={camera} solid={standing_on(spot, height)} is_turned={spot.is_turned}/>
  }
}

view ClosedCase(camera: Camera, solid: Solid, is_turned: Bool) {
  tape = if is_turned {
    "M{solid.length / 2.0} 0V{solid.width}"
  } else {
    "M0 {solid.width / 2.0}H{solid.length}"
  }

  <g class="case">
    <Cuboid camera={camera} solid={solid} paint={if is_turned { :turned } else { :kraft }}/>
    <path class="tape" transform={camera.onto(solid, :top)} d={tape}/>
  </g>
}

// Three runners, with seven boards across them.
view Deck(camera: Camera, deck: Solid) {
  runner = Solid { ..deck, z: -F64(deck_height), length: 100.0, height: F64(deck_height) - 30.0 }
  board = Solid { ..deck, z: -30.0, width: deck.width / 8.5, height: 30.0 }

  for i in 0..3 {
    x = deck.x + F64(i) * (deck.length - runner.length) / 2.0
    <Cuboid camera={camera} solid={Solid { ..runner, x }} paint={:wood}/>
  }
  for i in 0..7 {
    y = deck.y + F64(i) * (deck.width - board.width) / 6.0
    <Cuboid camera={camera} solid={Solid { ..board, y }} paint={:wood}/>
  }
}
