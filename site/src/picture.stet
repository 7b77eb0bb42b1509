// Draws the chapter's scene, and flies the camera from one scene to the next.
import ./choices
import ./drawing/camera { picture_height, picture_width }
import ./drawing/cartons { CartonScene, CaseScene }
import ./drawing/fleet { FleetScene }
import ./drawing/pallets { LayerScene, PairScene, PalletScene }
import ./drawing/trucks { TruckScene }
import ./reading
import ./words

const flight_ms = 900.0

live goal = match reading.chapter {
  :carton => cartons.carton_camera(choices.stairs)
  :case => cartons.case_camera(choices.stairs)
  :layer => pallets.layer_camera(choices.terms.pallet.deck())
  :pallet => pallets.pallet_camera(choices.terms)
  :truck => trucks.truck_camera()
  :order | :terms => fleet.fleet_camera(choices.yours.trucks())
  :stairs => pallets.pair_camera(choices.terms)
}

var viewpoint = cartons.carton_camera(choices.stairs)

live zoom = @viewpoint.scale / @goal.scale

// The chapter where the camera last came to rest.
var settled = reading.Chapter.carton

task fly {
  restart on @goal, reading.chapter

  start = @viewpoint
  if start != @goal and not Window.matches_media("(prefers-reduced-motion: reduce)") {
    began = await Window.next_frame()
    loop {
      time = ((await Window.next_frame()) - began) / flight_ms
      if time >= 1.0 { break }
      @viewpoint = start.toward(@goal, 1.0 - (1.0 - time).pow(3.0))
    }
  }

  @viewpoint = @goal
  @settled = reading.chapter
}

live description = match reading.chapter {
  :carton => "The carton"
  :case => "An open case of {choices.yours.packing().count()} cartons"
  :layer => "A layer of {choices.yours.cases_per_layer.count} cases, from above"
  :pallet => "A pallet of {words.layers(choices.yours.layers.count)}"
  :truck => "A truck with {choices.yours.pallets_per_truck.count} full pallets"
  :order | :terms => "The whole order, on {words.trucks(choices.yours.trucks())}"
  :stairs => "Today’s pallet beside yours"
}

pub view Picture() {
  <svg
    id="picture"
    class.opening={@settled != reading.chapter}
    viewBox="{-picture_width / 2.0} {-picture_height / 2.0} {picture_width} {picture_height}"
    role="img"
    aria-label={@description}
  >
    match reading.chapter {
      :carton => <CartonScene camera={@viewpoint} shipment={choices.yours}/>
      :case => <CaseScene camera={@viewpoint} shipment={choices.yours}/>
      :layer => <LayerScene camera={@viewpoint} shipment={choices.yours}/>
      :pallet => <PalletScene camera={@viewpoint} shipment={choices.yours}/>
      :truck => <Zoomed><TruckScene camera={@goal} shipment={choices.yours}/></Zoomed>
      :order | :terms => <Zoomed>
        <FleetScene
          camera={@goal}
          zoom={@zoom}
          shipment={choices.yours}
          usual={choices.todays.trucks()}
        />
      </Zoomed>
      :stairs => <PairScene camera={@viewpoint} todays={choices.todays} yours={choices.yours}/>
    }
  </svg>
}

// Trucks have too many shapes to redraw at every frame of a flight. So they're drawn once, as the
// camera will see them when it lands, and that drawing is zoomed.
view Zoomed(children: view()) {
  (x, y) = @goal.project(@viewpoint.target)

  <g transform="scale({@zoom}) translate({-x} {-y})">children()</g>
}
