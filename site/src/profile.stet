// The drawing of a traverse: its profile, with an arrow at each waypoint for the way off, over a
// bar for how long that takes.
import ../../share/directions { Direction }
import ../../share/plan { PathId, Section, WaypointId }
import ../../share/stretches { Stretch }
import ../../share/shown
import ../../share/words
import ../../src/traverses { Sheet }
import ./names { saved_name_of }
import ./profile_layout { Layout, lines_of, shortened }
import ./survey { Survey, time_or_no_way }

const band_height = 44
const bars_height = 104

pub view Profile(sheet: Sheet, survey: Survey, chosen: WaypointId?, on.choose: WaypointId) {
  live plan = sheet.plan
  live layout = Layout(@plan)
  live height = @layout.floor + bars_height
  live taken = chosen.map(id => paths_taken(survey, id)) else []

  <figure class="profile">
    <div class="profile-scroll">
      <svg
        viewBox="0 0 {@layout.width} {@height}"
        style.min-width="{@layout.width * 7 / 8}px"
        role="group"
        aria-label="The route's profile"
      >
        <path class="mountain" d={mountain(@layout, @plan.route())}/>
        for stretch in survey.stretches if @plan.exits.size > 0 key stretch.waypoints[0] {
          <Highlight layout={@layout} stretch={stretch}/>
        }
        for section in @plan.sections {
          <Band sheet={sheet} layout={@layout} section={section}/>
        }
        for id in @plan.side_paths() + @plan.legs() key id {
          <Line survey={survey} layout={@layout} id={id} is_taken={@taken.has(id)}/>
        }
        <Bars survey={survey} layout={@layout}/>
        for id in @plan.route() + @plan.off_route() key id {
          <Marker
            survey={survey}
            layout={@layout}
            id={id}
            is_chosen={chosen == id}
            on.choose={on.choose(id)}
          />
        }
      </svg>
    </div>
    <Legend/>
  </figure>
}

fn paths_taken(survey: Survey, id: WaypointId) -> List<PathId> {
  survey.retreats.get(id)?.steps.map(step => step.path) else []
}

fn mountain(layout: Layout, route: [WaypointId]) -> Text {
  (first, last) = (layout.at(route[0]), layout.at(route[route.size - 1]))
  ridge = route.map(id => "L{layout.at(id).x} {layout.at(id).y}").join("")
  "M0 {layout.floor}V{first.y + 14}{ridge}L{layout.width} {last.y + 14}V{layout.floor}Z"
}

view Highlight(layout: Layout, stretch: Stretch) {
  <rect
    class="highlight cause-{stretch.cause.name}"
    x="{layout.at(stretch.waypoints[0]).x - layout.column / 2}"
    y="{band_height}"
    width="{layout.column * stretch.waypoints.size}"
    height="{layout.floor + bars_height - band_height}"
  />
}

view Band(sheet: Sheet, layout: Layout, section: Section) {
  live legs = sheet.plan.legs().map(id => sheet.plan.path(id))
  live start = @legs.first_where(leg => leg.section == section.id)?.from else sheet.plan.start
  live left = layout.at(@start).x
  live width = layout.at(section.end).x - @left
  live letters = @width / 8

  <g class="band" class.own={sheet.rights.sections.has(section.id)}>
    <path d="M{@left + 3} {band_height}v-6h{@width - 6}v6"/>
    <text class="name" x="{@left + 3}" y="16">{shown.name(shortened(section.name, @letters))}</text>
    <text x="{@left + 3}" y="31">
      {shown.name(shortened(saved_name_of(sheet, section.guide_id), @letters))}
    </text>
  </g>
}

view Line(survey: Survey, layout: Layout, id: PathId, is_taken: Bool) {
  live path = survey.plan.path(id)
  live curve = layout.curve(survey.plan, id)

  <g
    class="line"
    class.side={@path.kind is not :leg}
    class.closed={@path.is_closed()}
    class.untimed={@path.times is none}
    class.taken={is_taken}
    role="img"
    aria-label={survey.plan.title(@path)}
  >
    <path class="glow" d={@curve.outline()}/>
    <path class="trail" d={@curve.outline()}/>
    if @path.is_closed() {
      <g class="barrier" transform="translate({@curve.middle().x} {@curve.middle().y})">
        <circle r="9"/>
        <path d="M-4.5 0h9"/>
      </g>
    }
  </g>
}

table glyph(direction: Direction) -> Str {
  :forward   => "M-6 0H6M1-5L6 0L1 5"
  :back      => "M6 0H-6M-1-5L-6 0L-1 5"
  :side_path => "M0-6V6M-5 1L0 6L5 1"
  :at_exit   => "M-5.5 0.5L-1.5 4.5L5.5-4"
  :wait      => "M0-6V0L4 3"
  :no_way    => "M-4.5-4.5L4.5 4.5M4.5-4.5L-4.5 4.5"
}

view Marker(survey: Survey, layout: Layout, id: WaypointId, is_chosen: Bool, on.choose) {
  live name = survey.plan.place(id).name
  live direction = survey.direction(id)
  live point = layout.at(id)
  live hours = survey.plan.hours.get(id).map(open => words.opening_hours(open))
  live lines = if @hours is some(open) { lines_of(@name) + [open] } else { lines_of(@name) }
  live label_y = if survey.plan.route().has(id) { -11 - 13 * @lines.size } else { 31 }

  <g
    class="marker way-{@direction.name}"
    class.over={survey.is_too_far(id)}
    transform="translate({@point.x} {@point.y})"
    role="button"
    tabindex="0"
    aria-label="{@name}: {@direction.label}"
    aria-pressed={is_chosen}
    on.click={on.choose()}
    on.keydown.enter={on.choose()}
    on.keydown.space.prevent={on.choose()}
  >
    <circle class="ring" r="19"/>
    <circle class="disc" r="13"/>
    <path d={glyph(@direction)}/>
    for i, line in @lines key i {
      <text y="{@label_y + 13 * i}" class.hours={line == @hours}>{shown.name(line)}</text>
    }
  </g>
}

// Bars stop growing at twice the limit, so that one very long retreat doesn't flatten the rest. A
// waypoint with no way off gets one of the full height.
view Bars(survey: Survey, layout: Layout) {
  live limit = survey.plan.limit
  live route = survey.plan.route()
  live longest = @route.filter_map(id => survey.minutes(id)).max() else 0
  live most = @longest.clamp(@limit * 5 / 4, @limit * 2)
  live base = layout.floor + bars_height - 24
  live limit_y = @base - bar_height(@limit, @most)

  for id in @route key id {
    minutes = survey.minutes(id)
    (x, height) = (layout.at(id).x, bar_height(minutes else @most, @most))
    <g class="bar" class.over={survey.is_too_far(id)} class.endless={minutes is none}>
      <rect x="{x - 14}" y="{@base - height}" width="28" height="{height}" rx="3"/>
      <text x="{x}" y="{@base + 16}">
        if minutes == 0 { "Exit" } else { "{time_or_no_way(minutes)}" }
      </text>
    </g>
  }
  <g class="limit">
    <path class="axis" d="M0 {@base}H{layout.width}"/>
    <path d="M0 {@limit_y}H{layout.width}"/>
    <text x="8" y="{@limit_y - 5}">"Limit {words.duration(@limit)}"</text>
  </g>
}

fn bar_height(minutes: Int, most: Int) -> Int { (68 * min(minutes, most)).ceil_div(most) }

view Legend() {
  <figcaption>
    <span>"Each arrow points the quickest way off. Choose a waypoint to follow it."</span>
    <span class="key side">"Side path"</span>
    <span class="key closed">"Closed"</span>
    <span class="key area cause-another_guide">"Too far, by another guide's closure"</span>
    <span class="key area cause-distance">"Too far otherwise"</span>
  </figcaption>
}
