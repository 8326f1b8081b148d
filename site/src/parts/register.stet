// Everything that the household has ever had, as a table to sort and search.
import fields
import locale
import time { Date }
import extra/data_table
import ../rules/item { Asset, Item, ItemId }
import ../rules/money { Cents }
import ../rules/overview { Thing }
import ../screen { Screen }
import ../store
import ../words { amount, lender_name, name_of }
import ./owners { Owners }

data Row {
  id: Int,
  name: Text,
  status: Text,
  owners: Text,
  since: Date,
  price: Cents?,
  rate: Int?,
  worth: Cents?,
}

pub Row is fields.Fields

pub view Register() {
  live columns = [
    data_table.column("name", "Thing"),
    data_table.column("status", "Status", filter: true),
    data_table.column("owners", "Whose", sortable: false),
    data_table.column("since", "Since", searchable: false),
    data_table.column("price", "Price", numeric: true, searchable: false),
    data_table.column("rate", "Loses a year", numeric: true, searchable: false),
    data_table.column("worth", "Worth today", numeric: true, searchable: false),
  ]
  live rows = overview.things(store.home).map(thing => row_of(thing))
  live table = data_table.table(@rows, row => "{row.id}", @columns, default_sort: "name")

  <div class="panel register">
    <data_table.DataTable table={@table} label="Register">
      view cell(row, field) {
        match field {
          "name" => <a class="row-link" href={Screen.thing(ItemId(row.id)).link()}>{row.name}</a>
          "owners" => if store.home.items.get(ItemId(row.id)) is some(item) and item.is_here() {
            <Owners item={item}/>
          }
          "since" => "{locale.date(row.since)}"
          "price" => if row.price is some(cents) { {amount(cents)} } else { "–" }
          "rate" => if row.rate is some(percent) { "{percent}%" } else { "–" }
          "worth" => if row.worth is some(cents) { {amount(cents)} } else { "–" }
          else => "{@table.cell_text(row, field)}"
        }
      }
    </data_table.DataTable>
  </div>
}

fn row_of(thing: Thing) -> Row {
  item = thing.item
  asset: read Asset? = if item.tenure is :shared(bought) { bought } else { none }
  Row {
    id: Int(thing.id),
    name: item.name,
    status: if not item.is_here() { "Gone" } else if item.is_lent() { "On loan" } else { "Owned" },
    owners: searchable_owners(item),
    since: item.since,
    price: asset?.price,
    rate: asset?.rate,
    worth: if item.is_here() and not item.is_lent() { item.worth_on(store.today) } else { none },
  }
}

fn searchable_owners(item: Item) -> Text {
  if item.is_here() and item.tenure is :lent(lender) { return lender_name(lender) }
  item.holders().map(id => name_of(id)).join(" ")
}
