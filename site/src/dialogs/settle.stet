// The dialog for a settlement that deals with things, which previews and records a proposal.
import time { Date }
import ../refusals { attempt, explain }
import ../rules/household { Household, Proposal, settle_as_seen }
import ../store
import ./record { Preview, RecordDialog, show_recorded }

// Either a proposal, or what has to be entered before there is one.
pub type Draft = ready(Proposal) | incomplete(Text)

// A dialog's date is missing while its field is empty or half typed. There's then no proposal.
pub fn draft_on(day: Date?, make_draft: fn(Date) -> Draft) -> Draft {
  make_draft(day else return :incomplete("Please enter a date."))
}

// The rows stay in view while the date is missing, and go by today.
pub fn day_for_rows(day: Date?) -> Date { day else store.today }

pub view SettleDialog(title: Str, draft: Draft, children: view(), on.close) {
  var seen = store.home
  live preview = preview_of(draft, @seen)

  fn record() {
    :ready(proposal) = copy draft else return
    seen_home = @seen
    if not attempt(home => settle_as_seen(edit home, seen_home, proposal)) { return }
    on.close()
    show_recorded()
  }

  <RecordDialog title={title} preview={@preview} on.record={record()} on.close={on.close()}>
    children()
  </RecordDialog>
}

fn preview_of(draft: Draft, seen: Household) -> Preview {
  match draft {
    :ready(proposal) => {
      store.home.check_leaver_unchanged(seen, proposal.occasion) catch refusal {
        return :problem(explain(refusal))
      }

      :shown(store.home.preview(proposal) catch refusal { return :problem(explain(refusal)) })
    }
    :incomplete(message) => :problem(message)
  }
}
