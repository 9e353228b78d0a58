// What the server saves, and the rules that every change has to follow. Rows are held in memory,
// and each change is synced to a log on disk before the reply is sent.
import server/members
import server/saved_state
import server/store
import ../share/crossing
import ../share/outing { AuthoredOuting, OutingId }
import ../share/plan { Name, Plan }
import ../share/readiness
import ./roles { Role }
import ./rules
import ./spelling

pub type UserName = Text
  where not it.is_blank() and it.char_count() <= 100, "Enter a name of up to 100 characters."

pub data Traverse {
  name: Name,
  plan: Plan,
  revision: Int = 0,  // Goes up with each change, apart from those to outings.
  approval: Approval? = none,
  outings: Map<OutingId, AuthoredOuting> = Map(),
  // These are counted apart, so that an outing never stops the head guide's approving.
  outing_changes: Int = 0,
}

// The number of the newest entry in its history.
pub fn Traverse.entries(self) -> Int { @revision + @outing_changes }

pub data Approval { by: Text, at: Moment }

pub type Topic = planning | times | closing | reopening | exits | approval | outings
pub data Entry { by: Text, at: Moment, topic: Topic, summary: Text, ended_approval: Bool = false }

// Every guide may see all of these rows, so none of them is private.
pub type State {
  pub names: store.Table<Text, UserName> = store.Table(),        // by user id
  pub traverses: store.Table<Text, Traverse> = store.Table(),    // by id
  pub history: store.Table<(Text, Int), Entry> = store.Table(),  // by traverse and number
}

pub State is store.Tables

pub const database = saved_state.Database<State>.new()

// Users sign in with an email address that they've shown is theirs. Their session is in a cookie.
pub const store_options: saved_state.Options = saved_state.Options {
  members: members.Options {
    token_transport: :cookie,
    names: :confirmed_emails,
    top_role: Role.head_guide.rank(),  // So that a head guide who leaves can be removed by another.
  },
}

pub State is saved_state.Stored {
  keeps_members = true
  keeps_jobs = true
  staff_role = Role.head_guide.rank()

  // This runs after every change, whichever mutation made it. If a rule is broken, nothing is
  // saved. `stet prove` shows that no mutation can break those that say `keeps_rule`.
  fn rules(before: State, after: State, edit tx: saved_state.Tx) {
    State { names, traverses, history } = after
    (user_id, is_head_guide) = (Text(tx.user_id), tx.role >= Role.head_guide.rank())

    only_own_name = names.all_changes(before.names, (member_id, _, _) => member_id == user_id)
    kept_only_own_name =
      tx.keeps_rule("only a head guide sets someone else's name", only_own_name or is_head_guide)
    proved require kept_only_own_name

    names_differ = names.all_changes(before.names, (_, was, now) => {
      key = spelling.key(now else return true)
      was == now or names.all().values().count(name => spelling.key(name) == key) == 1
    })

    tx.guard_rule("nobody is given a name that someone else has", names_differ)

    are_legible = traverses.all_changes(
      before.traverses,
      (_, was, now) => rules.new_names_are_legible(was, now),
    )
      and names.all_changes(
        before.names,
        (_, was, now) => was == now or spelling.is_legible(now else return true),
      )
    tx.guard_rule("a new name for a person, a place or a side path is legible", are_legible)

    stays = traverses.all_changes(
      before.traverses,
      (_, was, now) => rules.head_guides_part_stays(was, now),
    )
    kept_head_guides_part = tx.keeps_rule(
      "only a head guide starts or deletes a traverse, or sets its name, sections, exits, hours or limit",
      stays or is_head_guide,
    )
    proved require kept_head_guides_part

    exits_stay = traverses.all_changes(before.traverses, (_, was, now) => {
      rules.exits_stay_the_same_places(was, now)
    })

    kept_exits_stay = tx.keeps_rule(
      "only a head guide changes an exit's name or altitude",
      exits_stay or is_head_guide,
    )
    proved require kept_exits_stay

    only_own_work = traverses.all_changes(before.traverses, (_, was, now) => {
      rules.only_own_work_changes(was, now, user_id)
    })

    kept_only_own_work =
      tx.keeps_rule("only a section's guide enters its waypoints, paths and times", only_own_work)
    proved require kept_only_own_work

    shared_stay = traverses.all_changes(before.traverses, (_, was, now) => {
      rules.only_neighbours_edit_shared(was, now, user_id)
    })

    kept_shared_stay = tx.keeps_rule(
      "only a head guide, or a guide on either side, edits a waypoint where sections meet",
      shared_stay or is_head_guide,
    )
    proved require kept_shared_stay

    closures_stay = traverses.all_changes(before.traverses, (_, was, now) => {
      rules.others_paths_stay_closed(was, now, user_id)
    })

    kept_closures_stay = tx.keeps_rule("only a section's guide reopens its paths", closures_stay)
    proved require kept_closures_stay

    reasons_stay = traverses.all_changes(before.traverses, (_, was, now) => {
      rules.others_reasons_stay(was, now, user_id)
    })

    kept_reasons_stay = tx.keeps_rule("nobody takes back someone else's reason", reasons_stay)
    proved require kept_reasons_stay

    no_way_round = traverses.all_changes(before.traverses, (_, was, now) => {
      rules.nothing_is_beside_others_closed(was, now, user_id)
    })

    kept_no_way_round =
      tx.keeps_rule("only a section's guide adds a path beside its closed one", no_way_round)
    proved require kept_no_way_round

    are_distinct = traverses.all_changes(before.traverses, (_, was, now) => {
      rules.side_paths_can_be_told_apart(was, now)
    })

    kept_are_distinct =
      tx.keeps_rule("side paths with the same ends have different names", are_distinct)
    proved require kept_are_distinct

    stays_closed =
      traverses.all_changes(before.traverses, (_, was, now) => rules.new_legs_stay_closed(was, now))
    kept_stays_closed =
      tx.keeps_rule("a closed leg that's divided or joined stays closed", stays_closed)
    proved require kept_stays_closed

    closes_as_self = traverses.all_changes(before.traverses, (_, was, now) => {
      rules.new_closures_are_own(was, now, user_id)
    })

    kept_closes_as_self =
      tx.keeps_rule("nobody closes a path in someone else's name", closes_as_self)
    proved require kept_closes_as_self

    approval_goes = traverses.all_changes(before.traverses, (_, was, now) => {
      now?.approval is none or was?.plan == now?.plan
    })

    kept_approval_goes = tx.keeps_rule("any change to a plan removes its approval", approval_goes)
    proved require kept_approval_goes

    approves_as_self = traverses.all_changes(before.traverses, (_, was, now) => {
      approval = now?.approval else return true
      approval == was?.approval or (is_head_guide and approval.by == user_id)
    })

    kept_approves_as_self =
      tx.keeps_rule("only a head guide approves, and in their own name", approves_as_self)
    proved require kept_approves_as_self

    // This can't be an invariant, since an earlier release may have approved a route that's cut.
    can_be_crossed = traverses.all_changes(before.traverses, (_, was, now) => {
      traverse = now else return true
      traverse.approval is none
        or traverse.approval == was?.approval
        or crossing.is_open(traverse.plan)
    })

    kept_can_be_crossed =
      tx.keeps_rule("a route is only approved with an open way from end to end", can_be_crossed)
    proved require kept_can_be_crossed

    approval_stays = traverses.all_changes(before.traverses, (_, was, now) => {
      was?.approval is none or now?.approval is not none or was?.plan != now?.plan
    })

    kept_approval_stays =
      tx.keeps_rule("only a head guide withdraws an approval", approval_stays or is_head_guide)
    proved require kept_approval_stays

    only_own_outings = traverses.all_changes(before.traverses, (_, was, now) => {
      rules.others_outings_stay(was, now, user_id)
    })

    kept_only_own_outings = tx.keeps_rule(
      "only its author or a head guide changes or deletes an outing",
      only_own_outings or is_head_guide,
    )
    proved require kept_only_own_outings

    authors_stay = traverses.all_changes(before.traverses, (_, was, now) => {
      rules.outings_keep_their_authors(was, now, user_id)
    })

    kept_authors_stay = tx.keeps_rule("an outing belongs to whoever added it", authors_stay)
    proved require kept_authors_stay

    is_recorded = traverses.all_changes(before.traverses, (id, was, now) => {
      traverse = now else return true
      traverse.entries() > (was?.entries() else 0)
        and history.get((id, traverse.entries()))?.by == user_id
    })

    kept_is_recorded =
      tx.keeps_rule("every change is in the history, under its author's name", is_recorded)
    proved require kept_is_recorded

    is_revised = traverses.all_changes(before.traverses, (_, was, now) => {
      rules.is_revision_or_only_outings(was, now)
    })

    kept_is_revised =
      tx.keeps_rule("a change is either a new revision, or just to the outings", is_revised)
    proved require kept_is_revised

    only_added = history.all_changes(before.history, (key, was, _) => {
      was is none or not traverses.has(key.0)
    })

    kept_only_added = tx.keeps_rule("the history is never rewritten", only_added)
    proved require kept_only_added

    writes_as_self =
      history.all_changes(before.history, (_, _, now) => now is none or now?.by == user_id)
    kept_writes_as_self =
      tx.keeps_rule("nobody adds to the history in another's name", writes_as_self)
    proved require kept_writes_as_self
  }

  // These are true of every saved traverse. A release tests them on the rows that it starts with.
  fn invariants(before: State, after: State, edit checks: saved_state.Checks) {
    is_whole = after.traverses.all_changes(before.traverses, (_, _, now) => {
      now?.plan.is_well_formed() != false
    })

    checks.guard_rule("a route is one unbroken line", is_whole)
    if not is_whole { return }

    are_at_exits = after.traverses.all_changes(before.traverses, (_, _, now) => {
      traverse = now else return true
      traverse.plan.hours.all((id, _) => traverse.plan.exits.has(id))
    })

    checks.guard_rule("only an exit has hours", are_at_exits)

    is_safe = after.traverses.all_new_values(
      before.traverses,
      traverse => if traverse.approval is none { none } else { some(copy traverse.plan) },
      approved => approved.map(plan => readiness.obstacles_to_retreat(plan).is_empty()) else true,
    )
    kept_is_safe = checks.keeps_rule("an approved route is within its limit everywhere", is_safe)
    proved require kept_is_safe
  }
}
