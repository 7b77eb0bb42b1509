// How much of an allowance is used, and whether it's what stops the load.
import ../rules/limits { Capacity, Limit }
import ../words

pub view Gauge(limit: Limit, capacity: Capacity, used: Int, allowed: Int) {
  is_binding = capacity.limits.has(limit)

  <div class="gauge" class.binding={is_binding}>
    <span class="name">{words.capitalized(limit.label)}</span> " "
    if is_binding { <mark>"the limit"</mark> " " }
    <span class="amount">{amount(limit, used, allowed)}</span>
    <div class="track"><div style.width="{100.0 * F64(used) / F64(allowed)}%"></div></div>
  </div>
}

fn amount(limit: Limit, used: Int, allowed: Int) -> Text {
  match limit {
    :floor_space => "{used} of {allowed} places"
    :height => "{words.mm(used)} of {words.mm(allowed)}"
    :weight => "{words.kg(used)} of {words.kg(allowed)}"
  }
}
