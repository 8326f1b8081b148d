// Replaces some of the open payments with one shorter list.
import ../parts/receipt { PaymentRow }
import ../refusals { explain }
import ../rules/household { Household }
import ../rules/ledger { open_payments }
import ../rules/settlement { PaymentId }
import ../statement { dated_title_of, describe_payment }
import ../store
import ./record { Preview, RecordDialog, show_recorded }

// It goes on showing the payments as they were when it opened, so none changes unnoticed.
pub view CombineForm(on.close) {
  var seen = store.home
  var left_out = Set<PaymentId>()
  var problem: Text? = none
  live dues = open_payments(@seen.settlements)
  live chosen = @dues.map(due => due.id).filter(id => not @left_out.has(id))
  live preview = preview_of(@seen, @chosen)

  fn choose(id: PaymentId, is_chosen: Bool) {
    if is_chosen { @left_out.swap_remove(id) } else { @left_out.add(id) }
    @problem = none
  }

  fn record() {
    save_combination(@seen, @chosen) catch refusal {
      @problem = explain(refusal)
      return
    }

    on.close()
    show_recorded()
  }

  <RecordDialog
    title="Combine payments"
    preview={@preview}
    refusal={@problem}
    on.record={record()}
    on.close={on.close()}
  >
    <p class="muted">
      "Choose the payments to replace. What each person owes or is owed overall stays the same."
    </p>
    for position, due in @dues key position {
      source = dated_title_of(@seen.settlements[due.id.settlement])
      <label>
        <input
          type="checkbox"
          aria-label="{describe_payment(due.rest)}, from {source}"
          checked={not @left_out.has(due.id)}
          on.change={choose(due.id, checked)}
        />
        <PaymentRow payment={due.rest}><small>{source}</small></PaymentRow>
      </label>
    }
  </RecordDialog>
}

fn preview_of(home: Household, chosen: [PaymentId]) -> Preview {
  :shown(home.combination_of(chosen, store.today) catch refusal {
    return :problem(explain(refusal))
  })
}

fn save_combination(seen: Household, chosen: [PaymentId]) {
  today = store.today
  store.change(home => {
    for id in chosen { home.check_payment_unchanged(seen, id) }
    home.combine(chosen, today)
  })
}
