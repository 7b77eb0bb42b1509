// The best layer that each pattern can make, with the chosen one marked.
import ../rules/patterns { Pattern }
import ../rules/shipment { Shipment }

pub view PatternList(shipment: Shipment) {
  (floor, piece) = (shipment.layer.floor, shipment.layer.piece)

  <ul class="patterns" aria-label="Patterns tried">
    for pattern in Pattern.all {
      layer = patterns.fullest(pattern, floor, piece)
      <li class="pattern-{pattern.name}" aria-current={if pattern == shipment.pattern { "true" }}>
        <svg viewBox="0 0 {floor.length} {floor.width}" aria-hidden="true">
          for i, spot in (layer?.spots() else []) key i {
            <rect
              class.turned={spot.is_turned}
              x={spot.x}
              y={spot.y}
              width={spot.size.length}
              height={spot.size.width}
            />
          }
        </svg>
        <span>{pattern.label}</span>
        <b>
          if layer is some(found) { {found.count()} } else { "No room" }
        </b>
      </li>
    }
  </ul>
}
