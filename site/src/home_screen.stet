// The first screen lists the company's traverses.
import icons { Icon }
import ../../share/words
import ./layout { Shell }
import ./traverse_forms { NewTraverseForm }
import ../../src/account
import ../../src/traverses

view HomeScreen() at "/" in Shell {
  live me = await Server.account.me()
  live summaries = await Server.traverses.list()
  var is_adding = false

  <title>"Traverses"</title>
  <main class="flow">
    <header>
      <h1>"Traverses"</h1>
      if @me.is_head_guide {
        <button class="primary" on.click={@is_adding = true}>
          <Icon name={icons.plus}/>"New traverse"
        </button>
      }
    </header>
    if @summaries.is_empty() {
      <div class="empty"><h2>"No traverses yet"</h2></div>
    }
    <ul class="list">
      for summary in @summaries {
        <li><h2>{summary.name}</h2><p>"Limit {words.duration(summary.limit)}"</p></li>
      }
    </ul>
  </main>
  if @is_adding { <NewTraverseForm on.close={@is_adding = false}/> }
}
