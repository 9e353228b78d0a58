// The first screen lists the company's traverses.
import icons { Icon }
import router
import ../../src/example
import ./labels { VerdictLabel }
import ./layout { Shell }
import ./out_of_date { OutOfDateWarning }
import ./traverse_forms { NewTraverseForm }
import ../../src/account
import ../../src/overview { Dot, Summary }

view HomeScreen() at "/" in Shell {
  live me = await Server.account.me()
  live summaries = await Server.overview.list()
  var is_adding = false

  <title>"Traverses"</title>
  <main class="flow">
    <header>
      <h1>"Traverses"</h1>
      if @me.is_head_guide {
        <button class="primary" on.click={@is_adding = true}>
          <Icon name={icons.plus}/>"New traverse"
        </button>
      }
    </header>
    <OutOfDateWarning/>
    if @summaries.is_empty() {
      <NoTraverses is_head_guide={@me.is_head_guide}/>
    }
    <ul class="traverses">
      for summary in @summaries { <TraverseCard summary={summary}/> }
    </ul>
  </main>
  if @is_adding { <NewTraverseForm on.close={@is_adding = false}/> }
}

view NoTraverses(is_head_guide: Bool) {
  <div class="empty">
    <Icon name={icons.mountain_snow}/>
    <h2>"No traverses yet"</h2>
    if is_head_guide {
      <p>
        "Invite your guides on the People screen and start a traverse, or look round a made-up one."
      </p>
      <button
        on.click={
          id = await Server.example.load()
          router.push("/traverses/{id}")
        }
      >
        "Load the example"
      </button>
    } else {
      <p>"They'll be listed here once the head guide has started one."</p>
    }
  </div>
}

view TraverseCard(summary: Summary) {
  <li class="card">
    <Skyline profile={summary.profile}/>
    <header class="row">
      <h2><a href="/traverses/{summary.id}">{summary.name}</a></h2>
      if summary.is_approved {
        <span class="badge success end">"Approved"</span>
      } else if summary.obstacles.is_empty() {
        <span class="badge primary end">"Awaiting approval"</span>
      } else {
        <span class="badge warning end">"Not approved"</span>
      }
    </header>
    <p class="muted">{summary.outline}</p>
    if not summary.own_sections.is_empty() {
      <p>"You guide {summary.own_sections.join(" and ")}."</p>
    }
    if not summary.obstacles.is_empty() { <p>{summary.obstacles.join(" ")}</p> }
    for i, alert in summary.alerts key i { <p class="alert danger">{alert}</p> }
    if not summary.own_outings.is_empty() {
      <h3>"Your outings"</h3>
      <ul class="own-outings">
        for outing in summary.own_outings {
          <li>
            <a href="/traverses/{summary.id}?tab=outings&outing={Int(outing.id)}">{outing.name}</a>
            ": "<VerdictLabel verdict={outing.verdict}/>
          </li>
        }
      </ul>
    }
  </li>
}

view Skyline(profile: List<Dot>) {
  live points = skyline(profile)
  live ridge = @points.map(((x, y)) => "{x},{y}").join(" ")

  <svg class="skyline" viewBox="0 0 400 90" aria-hidden="true">
    <polygon points="0,90 0,{@points[0].1 + 6} {@ridge} 400,{@points[@points.size - 1].1 + 6} 400,90"/>
    <polyline points={@ridge}/>
    for i, (x, y) in @points key i {
      <circle cx="{x}" cy="{y}" r="3.5" class.over={profile[i].is_too_far}/>
    }
  </svg>
}

fn skyline(profile: [Dot]) -> List<(Int, Int)> {
  altitudes = profile.map(dot => dot.altitude)
  (lowest, highest) = (altitudes.min() else 0, altitudes.max() else 0)
  List.filled_by(profile.size, i => {
    (
      400 * (2 * i + 1) / (2 * profile.size),
      72 - 56 * (altitudes[i] - lowest) / max(1, highest - lowest),
    )
  })
}
