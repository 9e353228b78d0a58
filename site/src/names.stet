// People's names, from the ids in a sheet.
import ../../share/plan { Path }
import ../../share/shown
import ../../src/traverses { Sheet }

pub fn shown_name_of(sheet: Sheet, user_id: Str) -> Text {
  shown.name(saved_name_of(sheet, user_id))
}

// This isn't ready to show. It's for taking initials, or for shortening first.
pub fn saved_name_of(sheet: Sheet, user_id: Str) -> Text {
  sheet.names.get(user_id) else "A former guide"
}

pub fn shown_guide_of(sheet: Sheet, path: Path) -> Text {
  shown_name_of(sheet, sheet.plan.section(path.section)?.guide_id else "")
}
