// The dialog for a settlement that deals with things, which previews and records a proposal.
import ../refusals { attempt, explain }
import ../rules/household { Household, Proposal, settle_as_seen }
import ../store
import ./record { Preview, RecordDialog, show_recorded }

// Either a proposal, or what has to be entered before there is one.
pub type Draft = ready(Proposal) | incomplete(Text)

pub view SettleDialog(title: Str, draft: Draft, children: view(), on.close) {
  var seen = store.home
  live preview = preview_of(draft, @seen)

  fn record() {
    :ready(proposal) = copy draft else return
    seen_home = @seen
    if not attempt(home => settle_as_seen(edit home, seen_home, proposal)) { return }
    on.close()
    show_recorded()
  }

  <RecordDialog title={title} preview={@preview} on.record={record()} on.close={on.close()}>
    children()
  </RecordDialog>
}

fn preview_of(draft: Draft, seen: Household) -> Preview {
  match draft {
    :ready(proposal) => {
      store.home.check_leaver_unchanged(seen, proposal.occasion) catch refusal {
        return :problem(explain(refusal))
      }

      :shown(store.home.preview(proposal) catch refusal { return :problem(explain(refusal)) })
    }
    :incomplete(message) => :problem(message)
  }
}
