// Turns the ids in a sheet into words.
import ../../share/plan { Path }
import ../../share/typed
import ../../src/traverses { Sheet }

pub fn name_of(sheet: Sheet, user_id: Str) -> Text { typed.name(saved_name_of(sheet, user_id)) }

// For taking its initials, or shortening it.
pub fn saved_name_of(sheet: Sheet, user_id: Str) -> Text {
  sheet.names.get(user_id) else "A former guide"
}

pub fn guide_of(sheet: Sheet, path: Path) -> Text {
  name_of(sheet, sheet.plan.section(path.section)?.guide_id else "")
}
