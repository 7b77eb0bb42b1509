// Today's shipment and the reader's, level by level.
import fields
import extra/data_table
import ../choices
import ../rules/shipment { Shipment }
import ../words

pub data Entry { level: Text, todays: Text, yours: Text, limit: Text }
pub Entry is fields.Fields

fn entry(level: Str, figure: fn(Shipment) -> Text, limit: Str = "") -> Entry {
  Entry { level, todays: figure(choices.todays), yours: figure(choices.yours), limit }
}

live entries: List<Entry> = [
  entry(
    "Cases a layer",
    plan => "{plan.cases_per_layer.count}",
    limit: words.limit_names(choices.yours.cases_per_layer),
  ),
  entry(
    "Layers a pallet",
    plan => "{plan.layers.count}",
    limit: words.limit_names(choices.yours.layers),
  ),
  entry(
    "Full pallets a truck",
    plan => "{plan.pallets_per_truck.count}",
    limit: words.limit_names(choices.yours.pallets_per_truck),
  ),
  entry("Trucks a week", plan => "{plan.trucks()}"),
  entry("Freight a year", plan => words.dollars(plan.dollars_per_year())),
]

pub view Ledger() {
  live columns = [
    data_table.column("level", "Count", sortable: false),
    data_table.column("todays", "Today", sortable: false, numeric: true),
    data_table.column("yours", "Yours", sortable: false, numeric: true),
    data_table.column("limit", "Your limit", sortable: false),
  ]
  live table = data_table.table(@entries, row => row.level, @columns)

  <data_table.Table table={@table} label="Today’s box and yours" cards={false} class="ledger"/>
}
