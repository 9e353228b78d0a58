// A traverse's outings, or the one that has been chosen.
import icons { Icon }
import ../../share/outing { AuthoredOuting, OutingId, max_outings }
import ../../share/timetable { Timetable }
import ../../share/shown
import ../../share/words
import ../../src/traverses { Sheet }
import ./labels { VerdictLabel }
import ./names { shown_name_of }
import ./outing_forms { NewOutingForm, OutingEditor }
import ./timetable_table { TimetableTable }

pub view OutingsTab(sheet: Sheet, edit outing: Int?) {
  var is_adding = false

  <div class="stack outings">
    // The address may name an outing that has since been deleted.
    if @outing is some(number) and sheet.outings.get(OutingId(number)) is some(authored) {
      <OutingDetail
        key={number}
        sheet={sheet}
        id={OutingId(number)}
        authored={authored}
        on.close={@outing = none}
      />
    } else {
      if sheet.outings.size == 0 {
        <div class="empty">
          <h2>"No outings yet"</h2>
          <p>"An outing checks a party's start and pace against the limit and the exits' hours."</p>
        </div>
      }
      <ul class="list">
        for id in sheet.outings.keys().sorted() key id {
          <OutingRow sheet={sheet} id={id} authored={sheet.outings[id]}/>
        }
      </ul>
      if sheet.outings.size >= max_outings {
        <p class="muted">"A traverse can have up to {max_outings} outings."</p>
      } else {
        <button
          class="add-button"
          disabled={sheet.plan.sections.is_empty()}
          on.click={@is_adding = true}
        >
          <Icon name={icons.plus}/>"New outing"
        </button>
      }
    }
  </div>
  if @is_adding {
    <NewOutingForm
      sheet={sheet}
      on.add={(@is_adding, @outing) = (false, some(Int(value)))}
      on.close={@is_adding = false}
    />
  }
}

fn timetable_of(sheet: Sheet, authored: AuthoredOuting) -> Timetable {
  timetable.of(sheet.plan, sheet.approval is not none, authored.outing)
}

fn outline(sheet: Sheet, authored: AuthoredOuting) -> Text {
  "{words.trip(sheet.plan, authored.outing)} · {shown_name_of(sheet, authored.author_id)}"
}

view OutingRow(sheet: Sheet, id: OutingId, authored: AuthoredOuting) {
  <li>
    <div>
      <a href="/traverses/{sheet.id}?tab=outings&outing={Int(id)}">
        {shown.name(authored.outing.name)}
      </a>
      <small>{outline(sheet, authored)}</small>
    </div>
    <VerdictLabel verdict={timetable_of(sheet, authored).verdict()}/>
  </li>
}

view OutingDetail(sheet: Sheet, id: OutingId, authored: AuthoredOuting, on.close) {
  live checked = timetable_of(sheet, authored)
  live verdict = @checked.verdict()
  var is_editing = false

  <header class="row">
    <hgroup>
      <h2>{shown.name(authored.outing.name)}</h2>
      <p>"{outline(sheet, authored)} · Retreat limit {words.duration(sheet.plan.limit)}"</p>
    </hgroup>
    <div class="row end">
      <button class="ghost" on.click={on.close()}>
        <Icon name={icons.arrow_left}/>"All outings"
      </button>
      if sheet.rights.outings.has(id) {
        <button on.click={@is_editing = true}><Icon name={icons.pencil}/>"Edit outing"</button>
      }
    </div>
  </header>
  <p
    class="alert"
    class.success={@verdict.is_good}
    class.danger={not @verdict.is_good}
    role="status"
  >
    <VerdictLabel verdict={@verdict}/>
  </p>
  if not @checked.rows.is_empty() { <TimetableTable plan={sheet.plan} rows={@checked.rows}/> }
  if @is_editing {
    <OutingEditor sheet={sheet} id={id} outing={authored.outing} on.close={@is_editing = false}/>
  }
}
