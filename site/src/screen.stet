// Which screen is showing. It's kept in the query string, so that a host needs no routes.
import router

pub type Screen = belongings | roommates

pub live current = from_address()

fn from_address() -> Screen {
  match router.query("show") else "" {
    "roommates" => :roommates
    else => :belongings
  }
}

pub fn Screen.link(self) -> Href {
  match self {
    :belongings => "?show=belongings"
    :roommates => "?show=roommates"
  }
}
