// The way off from every waypoint.
import ../../share/words
import ../../src/traverses { Sheet }
import ./profile { Profile }
import ./retreat_table { RetreatTable }
import ./survey { Survey, time_or_no_way }
import ./warnings { Warnings }
import ./waypoint_panel { WaypointPanel }

pub view RetreatsTab(sheet: Sheet, edit waypoint: Int?) {
  live survey = Survey(sheet.plan)

  // The address may name a waypoint that has since been removed.
  live chosen = sheet.plan.waypoints.keys().first_where(id => Int(id) == @waypoint)

  <div class="stack retreats">
    if sheet.plan.exits.size == 0 {
      <p class="alert warning">"There's no way off until the head guide has marked a safe exit."</p>
    }
    if sheet.plan.hours.size > 0 {
      <p class="alert">
        "These retreats count every exit as open, whatever its hours. An outing checks a party against the clock."
      </p>
    }
    <Profile
      sheet={sheet}
      survey={@survey}
      chosen={@chosen}
      on.choose={@waypoint = if value == @chosen { none } else { Int(value) }}
    />
    if @chosen is some(id) {
      <WaypointPanel key={id} sheet={sheet} survey={@survey} id={id} on.close={@waypoint = none}/>
    }
    <Warnings sheet={sheet} survey={@survey}/>
    <Figures survey={@survey}/>
    <RetreatTable survey={@survey}/>
  </div>
}

view Figures(survey: Survey) {
  live plan = survey.plan
  live too_far = survey.stretches.sum(stretch => stretch.waypoints.size)

  <dl class="stats">
    <div><dt>"Retreat limit"</dt><dd>{words.duration(@plan.limit)}</dd></div>
    <div>
      <dt>"Longest retreat"</dt>
      <dd class.over={@too_far > 0}>{time_or_no_way(survey.longest(@plan.route()))}</dd>
    </div>
    <div>
      <dt>"Waypoints too far"</dt>
      <dd class.over={@too_far > 0}>"{@too_far} of {@plan.route().size}"</dd>
    </div>
    <div><dt>"Closed paths"</dt><dd>"{@plan.paths.count((_, path) => path.is_closed())}"</dd></div>
  </dl>
}
