// The picture and its controls, which stay in view while the story scrolls past.
import icons { Icon }
import ./chain { Chain }
import ./chart { Chart }
import ./picture { Picture }
import ./reading
import ./scrubber { Scrubber }
import ./size_controls { SizeControls }
import ./story/entries
import ./verdict { Verdict }

pub view Stage() {
  // Only a short or sideways phone folds the chart away. It's out for its own chapter until the
  // reader chooses, and on a sideways phone even then.
  var wants_chart: Bool? = none
  live is_unfolded = @wants_chart else (reading.chapter == :stairs)

  <aside
    class="stage"
    class.on-stairs={reading.chapter == :stairs}
    class.on-terms={reading.chapter == :terms}
    class.typing={entries.is_typing}
    class.unfolded={@is_unfolded}
    aria-label="The shipment"
  >
    <Chain/>
    <div class="scene">
      <Scrubber surface={:picture}><Picture/></Scrubber>
      <button
        class="fold ghost"
        aria-expanded={@is_unfolded}
        on.click={@wants_chart = not @is_unfolded}
      >
        <Icon name={if @is_unfolded { icons.x } else { icons.chart_line }}/> "Chart"
      </button>
    </div>
    <Verdict/>
    <SizeControls/>
    <Chart/>
  </aside>
}
