// The picture and its controls, which stay in view while the story scrolls past.
import ./chart { Chart }
import ./choices
import ./drawing/camera { Solid, picture_height, picture_width }
import ./drawing/cartons { CartonScene }
import ./size_controls { SizeControls }

pub view Stage() {
  <aside class="stage" aria-label="The shipment">
    <svg
      viewBox="{-picture_width / 2.0} {-picture_height / 2.0} {picture_width} {picture_height}"
      role="img"
      aria-label="The carton"
    >
      <CartonScene
        camera={camera.framing(
          Solid { z: -35.0, length: 200.0, width: 50.0, height: 375.0 },
          28.0,
          14.0,
        )}
        shipment={choices.yours}
      />
    </svg>
    <SizeControls/>
    <Chart/>
  </aside>
}
