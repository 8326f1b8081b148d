// The text of a backup.
import json { Json, RawJson }
import ./household { Household }

// What every backup has. A Household has defaults for most of these, and so could be read from any
// JSON with a name in it. Don't add a later field here, since older backups won't have it.
data Outline {
  name: RawJson,
  currency: RawJson,
  is_example: RawJson,
  people: RawJson,
  items: RawJson,
  settlements: RawJson,
  items_added: RawJson,
}

Outline is Json

pub fn write_backup(home: Household) -> Text { json.encode(home) }

// It's none for a file that isn't a backup, or has anything in it that restoring would drop.
pub fn read_backup(text: Str) -> Household? {
  if json.try_decode<Outline>(text) is none { return none }
  json.decode_strict<Household>(text) catch _ { none }
}
