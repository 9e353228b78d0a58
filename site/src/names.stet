// Turns the ids in a sheet into words.
import ../../src/traverses { Sheet }

pub fn name_of(sheet: Sheet, user_id: Str) -> Text {
  sheet.names.get(user_id) else "A former guide"
}
