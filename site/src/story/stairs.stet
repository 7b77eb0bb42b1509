// The chapter on reading the staircase chart.
import ../choices
import ../words
import ./advice { Win }

pub view StairsChapter() {
  (yours, side) = (choices.yours, choices.side)
  (first, last) = choices.stairs.tread_under(yours.resize.size)
  peak = choices.stairs.nearest_peak(yours)

  <section id="stairs">
    <h2>"It’s a staircase, not a slope"</h2>
    <p>
      "The chart loads a pallet for every {side.name} from {choices.stairs.smallest()} to {words.mm(choices.stairs.largest())}. "
      "Most millimeters are free. At each flag, a single millimeter takes a whole row or layer."
    </p>
    <p>
      "Your step holds " <b>"{yours.cases_per_pallet()} cases"</b>
      if first == last {
        ", and only at " <b>{words.mm(first)}</b> "."
      } else {
        " anywhere from " <b>"{first} to {words.mm(last)}"</b> "."
      }
      if peak.resize == yours.resize {
        " No step is higher."
      } else {
        " The top step holds {peak.cases_per_pallet()}, and the nearest way onto it is "
        <Win plan={peak}/>
      }
    </p>
    <p>"So before you redraw a box, don’t ask how big the change is. Ask where the edge is."</p>
  </section>
}
