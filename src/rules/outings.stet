// The store's rules about whose an outing is.
import server/saved_state
import ../state { State, Traverse }
import ./common

pub fn check(before: State, after: State, edit tx: saved_state.Tx) {
  (user_id, is_head_guide) = (Text(tx.user_id), common.is_by_head_guide(tx))

  only_own_outings = after.traverses.all_changes(before.traverses, (_, was, now) => {
    others_outings_stay(was, now, user_id)
  })

  kept_only_own_outings = tx.keeps_rule(
    "only its author or a head guide changes or deletes an outing",
    only_own_outings or is_head_guide,
  )
  proved require kept_only_own_outings

  same_authors = after.traverses.all_changes(before.traverses, (_, was, now) => {
    outings_keep_their_authors(was, now, user_id)
  })

  kept_same_authors = tx.keeps_rule("an outing belongs to whoever added it", same_authors)
  proved require kept_same_authors
}

fn others_outings_stay(was: Traverse?, now: Traverse?, user_id: Str) -> Bool {
  (some(before), some(after)) = (was, now) else return true
  before.outings.all((id, it) => it.author_id == user_id or after.outings.get(id) == it)
}

// An outing stays in its author's list, even once a head guide has changed it.
fn outings_keep_their_authors(was: Traverse?, now: Traverse?, user_id: Str) -> Bool {
  after = now else return true
  after.outings.all((id, it) => {
    if was is some(before) and before.outings.get(id) is some(earlier) {
      it.author_id == earlier.author_id
    } else {
      it.author_id == user_id
    }
  })
}
