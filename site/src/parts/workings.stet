// A table of what each thing in a settlement brings each person, or costs them.
import fields
import extra/data_table
import ../rules/money { Cents }
import ../rules/payments { Balances, balances_of }
import ../rules/person { PersonId }
import ../rules/settlement { Settlement }
import ../statement { describe_deal }
import ../words { amount, name_of }

// `worth` goes by the rate, and `balances` has an entry for each person's column.
data Row {
  id: Text,
  thing: Text,
  outcome: Text,
  worth: Text,
  agreed: Cents? = none,
  balances: List<Cents>,
}

pub Row is fields.Fields

pub view Workings(settlement: Settlement) {
  live people = settlement.balances().keys().sorted_by(person => Int(person))
  live rows = rows_of(settlement, @people)
  live columns = [
    data_table.column("thing", "Thing", sortable: false, width: 180),
    data_table.column("outcome", "What happens", sortable: false, width: 300),
    data_table.column("worth", "Worth", sortable: false, numeric: true),
  ]
    + @people.map(
      person => data_table.column(
        field_of(person),
        name_of(person),
        sortable: false,
        numeric: true,
        has_data: false,
      )
    )
  live table = data_table.table(@rows, row => row.id, @columns, query: data_table.Query {
    page_size: @rows.size,
  })

  <data_table.Table
    table={@table}
    label="How it was worked out"
    class="workings"
    class.totaled={not @people.is_empty()}
  >
    view cell(row, field) {
      if @people.find_where(person => field_of(person) == field) is some(column) {
        <Balance cents={row.balances.get(column) else 0}/>
      } else if field == "worth" and row.agreed is some(cents) {
        <span class="agreed">
          <b>"{amount(cents)} agreed"</b> " " <small class="muted">"{row.worth} by the rate"</small>
        </span>
      } else {
        "{@table.cell_text(row, field)}"
      }
    }
  </data_table.Table>
}

view Balance(cents: Cents) {
  if cents > 0 {
    <span class="success">"+{amount(cents)}"</span>
  } else if cents < 0 {
    "−{amount(-cents)}"
  } else {
    <span class="muted">"–"</span>
  }
}

fn field_of(person: PersonId) -> Text { "person_{Int(person)}" }

fn rows_of(settlement: Settlement, people: [PersonId]) -> List<Row> {
  var rows = settlement.lines.map(line => Row {
    id: "{Int(line.id)}",
    thing: line.before.name,
    outcome: describe_deal(line),
    worth: if line.before.is_lent() { "On loan" } else { amount(settlement.worth_of(line)) },
    agreed: line.agreed.map(price => Int(price)),
    balances: in_order(balances_of(line.debts), people),
  })

  if not people.is_empty() {
    balances = in_order(settlement.balances(), people)
    rows.push(Row { id: "total", thing: "In all", outcome: "", worth: "", balances })
  }

  rows
}

fn in_order(balances: Balances, people: [PersonId]) -> List<Cents> {
  people.map(person => balances.get(person) else 0)
}
