import ../rules/overview { Roommate }
import ../rules/span { Span, months_after }
import ../store
import ./axis { Axis }
import ./people { color_class }

// A bar for each roommate's stay. Their cards give the same dates in words.
pub view Timeline(roommates: List<Roommate>) {
  stays = roommates.map(roommate => roommate.person.stay)
  days = stays.map(stay => stay.moved_in) + stays.filter_map(stay => stay.moved_out)
  known = Span.covering(days + [store.today]) else return
  span = Span { ..known, last: months_after(known.last, 3) }

  <section class="panel timeline" aria-hidden="true">
    <div class="names">
      for roommate in roommates { <span>{roommate.person.name}</span> }
    </div>
    <div class="stays">
      for roommate in roommates {
        stay = roommate.person.stay
        <span
          class="stay {color_class(roommate.id)}"
          class.ongoing={stay.moved_out is none}
          style.margin-left="{span.percent(stay.moved_in).round_to(1)}%"
          style.margin-right="{(100.0 - span.percent(stay.moved_out else span.last)).round_to(1)}%"
        ></span>
      }
      <Axis span={span} today={store.today}/>
    </div>
  </section>
}
