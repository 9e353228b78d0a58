// One traverse.
import icons { Icon }
import widgets/tabs
import ../../share/shown
import ../../share/words
import ../../src/traverses { Sheet }
import ./approval_banner { ApprovalBanner }
import ./closure_dialogs { ClosureDialogs }
import ./history_tab { HistoryTab }
import ./layout { Shell }
import ./outings_tab { OutingsTab }
import ./retreats_tab { RetreatsTab }
import ./sections_tab { SectionsTab }
import ./traverse_forms { SettingsForm }

table Tab  | label: Str {
  retreats | "Retreats"
  sections | "Sections"
  outings  | "Outings"
  history  | "History"
}

view TraverseScreen(
  id: Text,
  edit tab: Tab = :retreats,
  edit waypoint: Int? = none,
  edit outing: Int? = none,
) at "/traverses/{id}" in Shell {
  live sheet = await Server.traverses.get(id)

  <title>{@sheet.name}</title>
  <main class="flow traverse">
    <Heading sheet={@sheet}/>
    <ApprovalBanner sheet={@sheet}/>
    <tabs.Tabs
      id="views"
      aria-label="Views"
      items={Tab.all}
      selected={@tab}
      on.select={@tab = value}
    >
      view label(it) { {it.label} }
    </tabs.Tabs>
    <tabs.Panel id="views">
      match @tab {
        // Until there's a route to retreat from, the first thing to do is add a section.
        :retreats if @sheet.plan.sections.is_empty() => <SectionsTab sheet={@sheet}/>
        :retreats => <RetreatsTab sheet={@sheet} waypoint={edit @waypoint}/>
        :sections => <SectionsTab sheet={@sheet}/>
        :outings => <OutingsTab sheet={@sheet} outing={edit @outing}/>
        :history => <HistoryTab sheet={@sheet}/>
      }
    </tabs.Panel>
  </main>
  <ClosureDialogs sheet={@sheet}/>
}

view Heading(sheet: Sheet) {
  var is_editing = false

  <header>
    <hgroup>
      <h1>{shown.name(sheet.name)}</h1>
      <p>{words.outline(sheet.plan)}</p>
    </hgroup>
    <button class="ghost wide-only" on.click={Window.print()}>
      <Icon name={icons.printer}/>"Print"
    </button>
    if sheet.rights.is_head_guide {
      <button on.click={@is_editing = true}><Icon name={icons.settings_2}/>"Name and limit"</button>
    }
  </header>
  if @is_editing {
    <SettingsForm sheet={sheet} on.close={@is_editing = false}/>
  }
}
