// The small ways in which a roommate appears all over the page.
import avatar
import ../rules/person { PersonId }
import ../words { name_of }

// style.css has this many colors.
const color_count = 10

pub fn color_class(id: PersonId) -> HtmlName { "person-{Int(id) % color_count}" }

pub view Face(id: PersonId) {
  <avatar.Avatar name={name_of(id)} class="face {color_class(id)}" aria-hidden="true"/>
}

pub view Dot(id: PersonId) { <span class="dot {color_class(id)}"></span> }

// A row of names to tick. It sends the whole new choice, in the order of the options.
pub view PeoplePicker(
  label: Str,
  options: List<PersonId>,
  chosen: List<PersonId>,
  on.change: List<PersonId>,
) {
  <div class="chips" role="group" aria-label={label}>
    for id in options key Int(id) {
      <label class="chip-choice {color_class(id)}">
        <input
          type="checkbox"
          aria-label="{label}: {name_of(id)}"
          checked={chosen.has(id)}
          on.change={on.change(options.filter(other => if other == id {
            checked
          } else {
            chosen.has(other)
          }))}
        />
        {name_of(id)}
      </label>
    }
  </div>
}

// `nobody` labels an option for none of them, if that's allowed.
pub view PersonSelect(
  options: List<PersonId>,
  chosen: PersonId?,
  nobody: Str? = none,
  on.pick: PersonId?,
  ...select,
) {
  <select value={chosen.map(id => Int(id))} on.change={on.pick(value.map(id => PersonId(id)))} ...>
    for id in options key Int(id) { <option value="{Int(id)}">{name_of(id)}</option> }
    if nobody is some(label) { <option value="">{label}</option> }
  </select>
}
