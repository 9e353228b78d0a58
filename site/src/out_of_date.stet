// Telling a guide that the page has fallen behind the server.
import icons { Icon }
import notices { Notice, Notices }

fn says_page_is_behind(notice: Notice) -> Bool {
  notice.kind is :out_of_date | :saved_but_out_of_date
}

live is_behind = notices.all.any(says_page_is_behind)

// This can't be dismissed, and is printed. It draws nothing while the page is up to date.
pub view OutOfDateWarning() {
  if @is_behind {
    <strong class="out-of-date"><Icon name={icons.cloud_off}/>"This may be out of date"</strong>
  }
}

// Draw this once, around every screen. Stet's notice is our only sign that the page is behind, and
// its own Dismiss would end it for the rest of the outage. So this one only puts it out of sight.
pub view WithOutOfDateNotice(children: view()) {
  <div class.behind={@is_behind}>children()</div>
  <Notices status class="behind-notices">
    view show(notice) {
      if says_page_is_behind(notice) { <Dismissible notice={notice}/> }
    }
  </Notices>
}

view Dismissible(notice: Notice) {
  var is_dismissed = false

  if @is_dismissed {
    // Stet takes back a notice whose text isn't drawn.
    <span class="sr-only">{notice.text}</span>
  } else {
    <p class="alert warning">
      {notice.text}
      for offer in notice.choices if offer.choice is not :dismiss key offer.label {
        <notices.Button notice={notice} choice={offer.choice} class="link">
          {offer.label}
        </notices.Button>
      }
      <button class="link" on.click={@is_dismissed = true}>"Dismiss"</button>
    </p>
  }
}
