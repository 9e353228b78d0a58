// The first screen lists the company's traverses.
import icons { Icon }
import router
import ../../src/example
import ../../share/words
import ./layout { Shell }
import ./traverse_forms { NewTraverseForm }
import ../../src/account
import ../../src/traverses

view HomeScreen() at "/" in Shell {
  live me = await Server.account.me()
  live summaries = await Server.traverses.list()
  var is_adding = false

  <title>"Traverses"</title>
  <main class="flow">
    <header>
      <h1>"Traverses"</h1>
      if @me.is_head_guide {
        <button class="primary" on.click={@is_adding = true}>
          <Icon name={icons.plus}/>"New traverse"
        </button>
      }
    </header>
    if @summaries.is_empty() {
      <NoTraverses is_head_guide={@me.is_head_guide}/>
    }
    <ul class="list">
      for summary in @summaries {
        <li>
          <h2><a href="/traverses/{summary.id}">{summary.name}</a></h2>
          <p>"Limit {words.duration(summary.limit)}"</p>
        </li>
      }
    </ul>
  </main>
  if @is_adding { <NewTraverseForm on.close={@is_adding = false}/> }
}

view NoTraverses(is_head_guide: Bool) {
  <div class="empty">
    <Icon name={icons.mountain_snow}/>
    <h2>"No traverses yet"</h2>
    if is_head_guide {
      <p>
        "Invite your guides on the People screen and start a traverse, or look round a made-up one."
      </p>
      <button
        on.click={
          id = await Server.example.load()
          router.push("/traverses/{id}")
        }
      >
        "Load the example"
      </button>
    } else {
      <p>"They'll be listed here once the head guide has started one."</p>
    }
  </div>
}
