// Which screen is showing. It's kept in the query string, so that a host needs no routes.
import router

pub type Screen = belongings | roommates | settlements | settlement(number: Int)

pub live current = from_address()

fn from_address() -> Screen {
  // People count settlements from one.
  if number_in_address("settlement") is some(count) { return :settlement(count - 1) }
  match router.query("show") else "" {
    "roommates" => :roommates
    "settlements" => :settlements
    else => :belongings
  }
}

fn number_in_address(name: Str) -> Size? { Size.of(try (try router.query(name)).to_int()) }

// The tab that a screen belongs under.
pub fn Screen.section(self) -> Screen {
  if self is :settlement(_) { :settlements } else { self }
}

pub fn Screen.link(self) -> Href {
  match self {
    :belongings => "?show=belongings"
    :roommates => "?show=roommates"
    :settlements => "?show=settlements"
    :settlement(number) => "?settlement={number + 1}"
  }
}
