// One traverse.
import icons { Icon }
import ../../share/words
import ../../src/traverses { Sheet }
import ./layout { Shell }
import ./sections_tab { SectionsTab }
import ./traverse_forms { SettingsForm }

view TraverseScreen(id: Text) at "/traverses/{id}" in Shell {
  live sheet = await Server.traverses.get(id)

  <title>{@sheet.name}</title>
  <main class="flow traverse">
    <Heading sheet={@sheet}/>
    <SectionsTab sheet={@sheet}/>
  </main>
}

view Heading(sheet: Sheet) {
  var is_editing = false

  <header>
    <hgroup>
      <h1>{sheet.name}</h1>
      <p>{words.outline(sheet.plan)}</p>
    </hgroup>
    if sheet.rights.is_head_guide {
      <button on.click={@is_editing = true}><Icon name={icons.settings_2}/>"Name and limit"</button>
    }
  </header>
  if @is_editing {
    <SettingsForm sheet={sheet} on.close={@is_editing = false}/>
  }
}
