// The picture and its controls, which stay in view while the story scrolls past.
import ./chain { Chain }
import ./chart { Chart }
import ./picture { Picture }
import ./reading
import ./scrubber { Scrubber }
import ./size_controls { SizeControls }
import ./verdict { Verdict }

pub view Stage() {
  <aside class="stage" class.on-stairs={reading.chapter == :stairs} aria-label="The shipment">
    <Chain/>
    <Scrubber surface={:picture}><Picture/></Scrubber>
    <Verdict/>
    <SizeControls/>
    <Chart/>
  </aside>
}
