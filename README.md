# The Nearest Way Down

A web app in which mountain guides plan a traverse together, a section each. From every waypoint it shows whether the quickest retreat is forward, back or down a side path, and it highlights the stretches that another guide's closure has put too far from safety. A guide can take back a reason that they gave for a closure. The head guide marks the exits, sets the limit and approves the plan, until the next change. An exit may have daily hours, and anyone can add an outing, which checks a party's start and pace against them, with a timetable to print.

    ADMIN_EMAIL=you@example.com ADMIN_PASSWORD=a-password stet run --watch

Open http://127.0.0.1:8081 and sign in with those, as the head guide. Load the example, and invite guides on the People screen. `stet run` prints the invitations that it would mail. Head guides can demote or disable each other.

A page that has fallen behind the server says "This may be out of date", in print too. But a lost connection can take a while to be noticed, about 40 seconds if it dies with no sign, so reload before you print a sheet to carry.

Names that differ only by case, spaces, or blank or invisible characters count as the same. Look-alike letters are allowed, so "Silberhorn" with a Cyrillic о can still pass for the real one, and the same goes for a guide or a side path.

`stet prove` checks the proofs, and `stet test --scripts` runs the tests, which need Node 22.15 or later, Chromium and Python 3. NOTES.md has the rules, and what was decided where SPEC.md is silent.

## What's proved, and what's tested
The limit is only enforced at waypoints. Partway along a path, safety may be further away, even on an approved plan or an outing that's good to go. Only outings go by the exits' hours, so everything else, including an approval, counts every exit as open.

Proved for every plan:
- Each retreat leads to an exit along open paths, and its time adds up theirs for the direction walked.
- No way off is quicker, and a waypoint is left without a retreat only if it has none. Here and below, a path with no times yet doesn't count as a way.
- The route lists the waypoints along its legs in walking order, and leaves none out.†
- Forward, back or side path is the way that the retreat sets out: to the route's next waypoint, to the one before, or along a side path.† Just the exits say "Safe exit", and just the waypoints that are cut off say "No way off".
- The stretches hold just those waypoints of the route that are over the limit or cut off. Each stretch's waypoints are neighbours.
- A stretch is put down to distance just when it would be too far with every path open. Otherwise, each path that it names is closed and on a way within the limit from one of its waypoints, and reopening them all would bring each waypoint within the limit.
- A stretch is put down to its own guide just when their closures block every way within the limit, and lifting just those would be enough. It then names nobody else's. Otherwise it's put down to another guide, and names a closure of theirs. A path that both have closed counts as the other's, and so does every closed path where two guides' sections meet.
- The search for a guide's alerts finds each of their waypoints that's too far because others alone block a way within the limit. It names only others' closures that are in the way, and leaves out a waypoint whose trouble is all the guide's own doing. That its findings all reach the guide's list is only tested.
- If another guide alone blocks a way within the limit from a waypoint that's too far, its stretch and any alert for it name all the closed paths on one such way. That holds for each such guide, however many there are.
- The list under "Closed paths" has each of the plan's closed paths, and none of its open ones.† Its order, its words and reasons, and that it's printed, are only tested.
- A plan is ready just when it has a section, an exit, all its times, each waypoint of the route within the limit, and an open way from start to end. Which obstacles it lists otherwise, and in what order, is only tested.

Proved for every outing, on every plan:
- The party's way starts at its first waypoint, and keeps to open paths that have times. The timetable has a row for the start and for each step, timed at the party's pace with each path rounded up.
- Every row but the first has the path that the party takes to it, which leads there from the row before, is open and has times.
- A party whose outing runs forward keeps to the legs, unless the next is closed or untimed. The row where it then turns aside or stops has a warning, and no other row does.
- A row's retreat leads along such paths to an exit, and doesn't end until that's open. Its duration is the walk at that pace, and the wait.
- Nothing gets the party to an open exit sooner, by any way or after any wait, and a row is left without a retreat only if it has none.
- The search for a way round finds the quickest way to any of the waypoints that it's given, and to the earliest on a tie. That it's given the rest of the party's route, and that the party takes the way that it finds, is only tested.
- It's good to go just when the plan is approved, the way gets to its last waypoint, and every row's retreat is within the limit. The verdict's words, and that the page and the list go by the saved approval, are only tested.
- A party that sets out at its "Leave by" time finds the exit open. That it's the last such time on the right day is only tested, and so is a row's direction, apart from "Safe exit".

Proved for every change that anyone can make, and also checked as each is saved:
- Only a section's guide enters its waypoints, paths and times, apart from the blank leg that a section starts with, and the loaded example. Where sections meet, only a head guide or a guide on either side edits the waypoint.
- Only a section's guide can reopen or remove its closed paths, or add a path with the same ends as one, unless the head guide deletes the whole traverse. But a head guide can hand any section to themselves. Only the same ends count as entering a closed path again: the app can't tell that two stages through a new place cover the same ground.
- Nobody removes someone else's reason from a path that stays closed.
- No side path is given the same name as another with the same ends. Which spellings count as the same name is only tested.
- When a closed leg is divided or joined, every new leg has all of its closures.
- Nobody makes up a closure in another's name. It's only tested that a real one isn't copied to some other path.
- Any change to a plan, such as a time, a closure or an exit's hours, removes its approval. Short of that, only a head guide withdraws one.
- Only a head guide approves, and only a plan that has all its times, an open way from its start to its end, and a way off within the limit from both ends of every leg.†
- Only a head guide starts, renames or deletes a traverse, sets its sections, exits, hours or limit, or sets another person's name.
- Only a head guide changes the name or altitude of a waypoint while it's an exit.
- Only its author or a head guide changes or deletes an outing, and it stays in the name of whoever added it.
- A change to an outing leaves the plan, its revision and its approval as they were, and a change to the plan leaves the outings.
- Every change to a traverse has an entry in its author's name, which stays as it is until the traverse is deleted. What the entry says is only tested.

Proved of approving, closing, reopening and taking back, as the server does them now. A new way to do one of those would need its own proof:
- Approving succeeds only for the revision that the head guide sent, and leaves that plan as it is. A head guide who sends the current revision of a ready plan isn't refused.
- Any guide can close any path, or add a reason to it, unless they already have that exact reason there. Its earlier reasons stay.
- With "Reopen", a section's guide can reopen a closed path just when the reasons that their screen sent are the ones that it has now.
- A guide can take back a reason just when it's their own, on any path that's still there. The path's last reason is an exception: only its section's guide can take that back, and only if their screen showed it as the last.
- Taking one back removes just that reason. The path's other reasons keep their authors, times and order, and every other path stays as it was. If the reason has already gone, nothing changes, not even the approval or the history.

† These rest on a rule that's checked as each change is saved, and tested, but not proved: a route is one unbroken line, with each waypoint in its section.

The proofs take the store's word for saving rows, and say nothing of a call that panics. The rules about changes don't cover rows that an earlier release saved, so an old approval may stand on a route with no open way.

Only tested:
- That the other valid changes are accepted, and that each change does just what was asked. So it isn't proved that a guide's own closed path stays closed when they change its times, or reopen another. Generated mixes of changes are compared with a plain model, in src/model.tests.
- That neighbours with the same cause share one stretch, and which blocked ways a stretch names beyond those above.
- The times of a waypoint's other choices, and the estimates between waypoints.
- Refusing any other decision from a screen that's out of date, and that the page sends what was on its screen.
- That no two waypoints or people are given the same name. For people, it's also checked as each change is saved.
- That a new name for a person, a place or a side path shows something, and doesn't override the direction of writing. That's also checked as each change is saved.
- That only an exit has hours, which is also checked as each change is saved.
- That a traverse has at most 20 outings, that each runs forward along the route when it's saved, and that none stops a change to the plan.
- That data from before there were hours or outings still opens, in test/earlier_data.py.
- That saved names which would now be refused stay, and stop no other change, in test/earlier_names.py.
- A timetable's words for its paths and warnings, with every reason, oldest first. src/timetable_reading.tests reads them from the page as a party would, on generated plans.
- That the longest text wraps on a phone and on A4, in src/wrapping.tests, and that Hebrew and Arabic names keep their places, in test/reading_order.py. Both are measured in Chromium alone.
- That a page which has fallen behind says so until it has caught up, in src/falling_behind.tests.
- Signing in, keeping visitors out, and keeping email addresses from guides.
- That only a head guide invites people, disables them or makes them a head guide. The proofs take each person's role as given.
- How the page shows all of this, including its preview of a closure, and what it asks before a reason is taken back.

## Where things are
- share/ has the plan, and all that's worked out from one, for both the server and the page. Start at plan.stet and retreats.stet. blame.stet says whose closure has put a waypoint too far, and readiness.stet what stops an approval. For an outing, start at timetable.stet. shown.stet makes what guides have typed safe to show.
- src/ is the server. state.stet has the saved data and its rules, and access.stet says who may do what. No table is private, since every guide may see all of them.
- site/ is the page, which starts in site/src/app.stet.

The page uses Stet's look, tables, tabs, dialogs, menus and toasts. It leaves these parts:
- extra/zoomable would shrink a long profile until its names couldn't be read, so the drawing scrolls sideways instead.
- `dialog.confirm` isn't used for taking back a reason, since its question vanishes if someone else's change moves the reason's row. That has a dialog of its own.
- Stet's own notice that the page is behind is drawn by site/src/out_of_date.stet instead, since dismissing it would leave the page unable to tell.
- extra/sortable doesn't suit waypoints, since reordering them would void their legs' times.
- widgets/combobox isn't needed for a company's few guides, and a plain select keeps waypoints in walking order.

## Putting it online
Stet's pages are experimental.

For a hosting service, run `stet release --verify --target x86_64-linux-gnu` and then `stet deploy docker`, which adds a Dockerfile and out/backup. Ship everything in out/, and give it these settings. `stet doc DEPLOY BACKUPS` has the rest.
- HOST=0.0.0.0 serves other machines, and PORT is 8080 by default. HOSTS lists the names that people call it by, separated by commas, such as notes.example.com or a router's nas.lan or nas.fritz.box. The server refuses any other, apart from an address or a local name such as localhost.
- STET_BEHIND_PROXY=https says that a proxy in front of it handles TLS. With no proxy, as on a local network, set it to `none`. Passwords and cookies then travel unencrypted.
- DATA is the folder that it saves in, which has to be on a disk that lasts. After the first start, set DATA_THERE=1, so that it won't start empty if that disk is missing. Back it up with `out/backup --from FOLDER --to NEW_FOLDER`, and never with cp.
- ADMIN_EMAIL and ADMIN_PASSWORD add a head guide. Use an address that's yours, since its mail can reset the password. If no head guide can sign in, a new address adds another.
- SMTP is the mail relay's HOST:PORT, and SMTP_LOGIN is user:password@HOST if it needs a login. MAIL_FROM is the sender's address, and SITE_URL is where a mail's links lead. Nobody can be invited without these.
