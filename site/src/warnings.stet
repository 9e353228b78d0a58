// The stretches that are too far from safety, and why.
import icons { Icon }
import ../../share/blame { Cause }
import ../../share/directions
import ../../share/plan { PathId }
import ../../share/stretches { Stretch }
import ../../share/words
import ../../src/traverses { Sheet }
import ./closure_controls { ClosureButtons, ClosureNotes }
import ./names { shown_name_of }
import ./survey { Survey }

table explanation(cause: Cause) -> Str {
  :another_guide => "Another guide's closure has put safety too far away"
  :own_guide     => "Its own guide's closure has put safety too far away"
  :distance      => "Too far from safety even with every path open"
}

pub view Warnings(sheet: Sheet, survey: Survey) {
  for stretch in survey.stretches if sheet.plan.exits.size > 0 key stretch.waypoints[0] {
    <StretchWarning sheet={sheet} survey={survey} stretch={stretch}/>
  }
  <LongLegs survey={survey}/>
}

view StretchWarning(sheet: Sheet, survey: Survey, stretch: Stretch) {
  <article class="stretch cause-{stretch.cause.name}">
    <Icon name={icons.triangle_alert}/>
    <div>
      <h2>"{words.span(sheet.plan, stretch.waypoints)}: {how_far(survey, stretch)}"</h2>
      <p>"{explanation(stretch.cause)}. Guided by {guides_of(sheet, stretch)}."</p>
      <ul>
        for id in stretch.culprits key id { <Culprit sheet={sheet} id={id}/> }
      </ul>
    </div>
  </article>
}

fn how_far(survey: Survey, stretch: Stretch) -> Text {
  longest = survey.longest(stretch.waypoints)
  if longest is some(minutes) {
    over = words.duration(minutes - survey.plan.limit)
    return if stretch.waypoints.size == 1 {
      "{over} over the limit"
    } else {
      "up to {over} over the limit"
    }
  }

  is_all_cut_off = stretch.waypoints.all(id => survey.minutes(id) is none)
  if is_all_cut_off { "no way off" } else { "no way off from part of it" }
}

fn guides_of(sheet: Sheet, stretch: Stretch) -> Text {
  sections = stretch.waypoints.flat_map(id => sheet.plan.sections_at(id))
  var guides = List<Text>()
  for section in sections {
    name = shown_name_of(sheet, section.guide_id)
    if not guides.has(name) { guides.push(name) }
  }

  guides.join(" and ")
}

view Culprit(sheet: Sheet, id: PathId) {
  <li class="path">
    <div class="facts">
      <strong>{sheet.plan.title(sheet.plan.path(id))}</strong>
      <ClosureNotes sheet={sheet} id={id}/>
    </div>
    <div class="buttons"><ClosureButtons sheet={sheet} id={id}/></div>
  </li>
}

view LongLegs(survey: Survey) {
  live legs = directions.long_legs(survey.plan, survey.retreats)

  if not @legs.is_empty() {
    <aside class="stretch caution">
      <Icon name={icons.info}/>
      <div>
        <h2>"Take care between waypoints"</h2>
        for (id, point) in @legs key id {
          <p>
            "{survey.plan.title(survey.plan.path(id))}: about {words.duration(point.after)} into the leg, "
            "an exit is {words.duration(point.minutes)} away in either direction."
          </p>
        }
      </div>
    </aside>
  }
}
