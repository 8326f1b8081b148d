import time { Date }
import ../refusals { explain }
import ../rules/household { check_unchanged }
import ../rules/person { Person, PersonId, Stay }
import ../store
import ./frame { FormDialog }

// Adds a roommate, or corrects the one that has this id.
pub view PersonForm(id: PersonId? = none, on.close) {
  var seen = if id is some(known) { store.home.person(known) } else { none }
  var name = @seen?.name else ""
  var moved_in: Date? = @seen?.stay.moved_in else store.today
  var moved_out: Date? = @seen?.stay.moved_out
  var problem: Text? = none

  fn save() {
    stay = Stay { moved_in: @moved_in else return, moved_out: @moved_out }
    save_person(id, @seen, @name, stay) catch refusal {
      @problem = explain(refusal)
      return
    }

    on.close()
  }

  <FormDialog
    title={if id is none { "Add a roommate" } else { "Edit roommate" }}
    accept="Save"
    problem={@problem}
    on.accept={save()}
    on.close={on.close()}
  >
    <label>"Name" <input value={edit @name} maxlength="30" autocomplete="off" autofocus/></label>
    <div class="fields">
      <label>"Moved in" <input type="date" value={edit @moved_in} required/></label>
      <label>"Moved out" <input type="date" value={edit @moved_out}/></label>
    </div>
    <p class="hint">
      "Leave the second date empty for someone who's staying. These dates don't move any shares."
    </p>
  </FormDialog>
}

fn save_person(id: PersonId?, seen: Person?, name: Str, stay: Stay) {
  store.change(home => {
    if id is some(known) {
      check_unchanged(seen, home.person(known))
      home.correct_person(known, name, stay)
    } else {
      _ = home.add_person(name, stay)
    }
  })
}
