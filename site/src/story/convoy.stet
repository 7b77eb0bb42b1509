// The week's trucks, as a row of small pictures.
import ../words

pub view Convoy(trucks: Int, usual: Int) {
  <figure class="convoy" class.crowded={trucks > 12} class.vast={trucks > 48}>
    for i in 0..trucks {
      <svg viewBox="0 0 64 28" class.extra={i >= usual} aria-hidden="true">
        <path class="trailer" d="M0 1h46v19H0Z"/>
        <path class="cab" d="M48 5h9l6 8v10H40v-2h8Z"/>
        <path class="window" d="M52 8h4l4 5h-8Z"/>
        for x in [7, 15, 42, 57] { <circle cx={x} cy="24" r="3.4"/> }
      </svg>
    }
    <figcaption>"{words.trucks(trucks)} a week"</figcaption>
  </figure>
}
