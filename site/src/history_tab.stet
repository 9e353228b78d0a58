// Who changed what, newest first.
import icons { Icon }
import locale
import ../../share/shown
import ../../src/history { Line, Topic }
import ../../src/traverses { Sheet }

pub view HistoryTab(sheet: Sheet) {
  var before: Int? = none
  live page = Server.history.list(sheet.id, @before)

  <div class="stack">
    <ol class="history">
      for line in @page else [] { <HistoryLine line={line}/> }
    </ol>
    <nav class="row" aria-label="Pages of the history">
      if @before is not none {
        <button on.click={@before = none}>"Newest changes"</button>
      }
      if @page?.last() is some(oldest) and oldest.number > 1 {
        <button class="end" on.click={@before = oldest.number}>"Earlier changes"</button>
      }
    </nav>
  </div>
}

view HistoryLine(line: Line) {
  <li class="topic-{line.topic.name}">
    <TopicIcon topic={line.topic}/>
    <div>
      <p>{shown.breakable(line.summary)}</p>
      <small class="muted">"{shown.name(line.author)} · {locale.date_time(line.at)}"</small>
    </div>
    if line.ended_approval { <span class="badge warning">"Ended the approval"</span> }
  </li>
}

view TopicIcon(topic: Topic) {
  match topic {
    :planning => <Icon name={icons.map_pin}/>
    :times => <Icon name={icons.timer}/>
    :closing => <Icon name={icons.ban}/>
    :reopening => <Icon name={icons.lock_open}/>
    :exits => <Icon name={icons.door_open}/>
    :approval => <Icon name={icons.badge_check}/>
    :outings => <Icon name={icons.footprints}/>
  }
}
