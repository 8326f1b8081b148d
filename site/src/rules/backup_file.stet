// The text of a backup.
import json
import ./household { Household }

pub fn write_backup(home: Household) -> Text { json.encode(home) }

// It's none for a file that isn't a backup, or is damaged.
pub fn read_backup(text: Str) -> Household? { json.try_decode<Household>(text) }
