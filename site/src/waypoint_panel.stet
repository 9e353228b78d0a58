// The waypoint that has been chosen in the drawing: its retreat step by step, and its other
// choices.
import icons { Icon }
import ../../share/directions { Choice }
import ../../share/plan { WaypointId }
import ../../share/retreats { Step }
import ../../share/shown
import ../../share/words
import ../../src/traverses { Sheet }
import ./closure_controls { ClosureButtons, ClosureNotes }
import ./exit_hours { ExitHours }
import ./labels { DirectionLabel }
import ./survey { Survey }
import ./waypoint_forms { WaypointButtons }

pub view WaypointPanel(sheet: Sheet, survey: Survey, id: WaypointId, on.close) {
  live place = sheet.plan.place(id)

  task show_itself { Window.scroll_into_view("chosen-waypoint") }

  <section class="card waypoint-panel" aria-label={@place.name}>
    <header id="chosen-waypoint" class="row">
      <hgroup>
        <h2>{sheet.plan.label(id)}</h2>
        <p>
          {words.altitude(@place.altitude)} if not @place.note.is_blank() {
            " · {shown.breakable(@place.note)}"
          }
        </p>
      </hgroup>
      <div class="row end">
        <WaypointButtons sheet={sheet} id={id}/>
        <button class="ghost icon small" aria-label="Hide {@place.name}" on.click={on.close()}>
          <Icon name={icons.x}/>
        </button>
      </div>
    </header>
    <div class="side-by-side">
      <Itinerary survey={survey} id={id}/>
      <div class="titled-list choices">
        <h3>"Every path from here"</h3>
        <ul>
          for choice in directions.choices(sheet.plan, id) {
            <ChoiceRow sheet={sheet} choice={choice}/>
          }
        </ul>
      </div>
    </div>
  </section>
}

view Itinerary(survey: Survey, id: WaypointId) {
  <div class="titled-list itinerary">
    <h3>"The nearest way down"</h3>
    match survey.retreats.get(id) {
      none => <p class="over">"No open path with times leads from here to an exit."</p>
      some(retreat) if retreat.steps.is_empty() => <p>
        "This is a safe exit."<ExitHours plan={survey.plan} id={id}/>
      </p>
      some(retreat) => {
        <ol>
          for step in retreat.steps key step.path { <StepRow survey={survey} step={step}/> }
        </ol>
        <p class="total" class.over={survey.is_too_far(id)}>
          <span>"To safety"</span><span>{words.duration(retreat.minutes)}</span>
        </p>
      }
    }
  </div>
}

view StepRow(survey: Survey, step: Step) {
  <li class="path">
    <div class="facts">
      <DirectionLabel direction={directions.setting_out(survey.plan, step.path, step.from)}/>
      <span>
        {words.stage(survey.plan, step.path, step.to)}<ExitHours plan={survey.plan} id={step.to}/>
      </span>
    </div>
    <span>{words.duration(step.minutes)}</span>
  </li>
}

view ChoiceRow(sheet: Sheet, choice: Choice) {
  live path = sheet.plan.path(choice.path)

  <li class="path">
    <div class="facts">
      <DirectionLabel direction={choice.direction}/>
      <span>{words.stage(sheet.plan, choice.path, choice.next)}</span>
      if @path.is_closed() {
        <ClosureNotes sheet={sheet} id={choice.path}/>
      } else if @path.times is none {
        <small class="muted">"No times yet"</small>
      } else if choice.minutes is some(minutes) {
        <small class="muted">
          "{words.duration(minutes)} to safety"<ExitHours plan={sheet.plan} id={choice.exit}/>
        </small>
      } else {
        <small class="muted">"No way off in this direction"</small>
      }
    </div>
    <div class="buttons"><ClosureButtons sheet={sheet} id={choice.path}/></div>
  </li>
}
