// Which screen is showing. It's kept in the query string, so that a host needs no routes.
import router
import ./rules/item { ItemId }

pub type Screen = belongings | thing(ItemId) | roommates | settlements | settlement(number: Int)

pub live current = from_address()

fn from_address() -> Screen {
  if number_in_address("thing") is some(id) { return :thing(ItemId(id)) }

  // People count settlements from one.
  if number_in_address("settlement") is some(count) { return :settlement(count - 1) }
  match router.query("show") else "" {
    "roommates" => :roommates
    "settlements" => :settlements
    else => :belongings
  }
}

fn number_in_address(name: Str) -> Size? { Size.of(try (try router.query(name)).to_int()) }

// The tab that a screen belongs under.
pub fn Screen.section(self) -> Screen {
  match self {
    :thing(_) => :belongings
    :settlement(_) => :settlements
    else => self
  }
}

pub fn Screen.link(self) -> Href {
  match self {
    :belongings => "?show=belongings"
    :thing(id) => "?thing={Int(id)}"
    :roommates => "?show=roommates"
    :settlements => "?show=settlements"
    :settlement(number) => "?settlement={number + 1}"
  }
}

// It waits for any dialog to close first, since that scrolls back to the button that opened it.
pub action go(to: Screen) {
  restart if running

  await next_draw()
  router.push(to.link())
}
