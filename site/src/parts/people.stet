// The small ways in which a roommate appears all over the page.
import avatar
import ../rules/person { PersonId }
import ../words { name_of }

// style.css has this many colors.
const color_count = 10

pub fn color_class(id: PersonId) -> HtmlName { "person-{Int(id) % color_count}" }

pub view Face(id: PersonId) {
  <avatar.Avatar name={name_of(id)} class="face {color_class(id)}" aria-hidden="true"/>
}

pub view Dot(id: PersonId) { <span class="dot {color_class(id)}"></span> }
