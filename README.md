# The Nearest Way Down

This is a web app in which mountain guides plan a long traverse together, a section each. From every waypoint it shows the quickest retreat to a safe exit, and whether that's forward, back or down a side path. Any guide can close a path, and the app then highlights the stretches that are too far from safety.

The head guide marks the exits, sets a limit on the time of a retreat, and approves the plan. The next change to the plan removes that approval. An exit may also have daily hours. Anyone can add an outing, which checks a party's start and pace against the limit and those hours, and gives them a timetable to print.

## First steps
Start the app in this folder. It saves its data in data/.

    ADMIN_EMAIL=you@example.com ADMIN_PASSWORD=a-password stet run

1. Open http://127.0.0.1:8080, and sign in with that address and password. You're the head guide.
2. Choose People and then "Invite someone". Enter the name Ann and the address ann@example.com, and press "Invite".
3. No mail is sent on your own machine, so look in the terminal for a link that begins `http://127.0.0.1:8080/reset#`. Open it, choose a password for Ann, and press "Set password".
4. Press "Sign in with it", which signs the head guide out. Then sign in as ann@example.com.

## An example
1. Sign in as the head guide again, and press "Load the example". This is a made-up traverse with a limit of 2 h 30, whose sections all start out as yours. Its Retreats tab shows that The Notch is 1 h 25 from an exit, down the side path called Notch couloir.
2. Sign in as Ann, and open the traverse. On the Sections tab, press "Close" beside Notch couloir, type "Rockfall", and press "Close the path".
3. Go to the Retreats tab. It now highlights the stretch "Silberhorn to The Notch: up to 35 min over the limit", and says that another guide's closure has put safety too far away. It names Notch couloir, with Ann's reason.

In the table below that, The Notch now goes forward over Eagle Col in 2 h 45, and Silberhorn goes back to the cable car in 3 h 05. Both are marked "too far". The plan can't be approved until they're within the limit again, and only the section's guide can reopen the couloir.

## What's proved, and what's only tested
These are the guarantees that a head guide relies on. Each is proved for every plan, or for every change that anyone can make.
- **A retreat is the quickest way to an exit** along open paths that have times, using the time for the direction walked. A waypoint is left without one only if it has none.
- **The stretches hold just those waypoints of the route that are too far,** which means over the limit or cut off.†
- **Only a section's guide can reopen or remove its closed paths,** short of the head guide deleting the whole traverse. Nobody removes someone else's reason from a path that stays closed.
- **Any change to a plan removes its approval,** whether it's to a time, a closure or anything else.
- **Only a head guide approves,** and only the revision of the plan that their screen sent. That plan has all its times, an open way from start to end, and a retreat within the limit from every waypoint of the route.†
- **An outing is good to go just when** the plan is approved, the party can get to its last waypoint, and every place on its way is within the limit of an open exit, counting any wait. That the page goes by the saved approval is only tested.

Some smaller things are proved too:
- **Blame.** A stretch's cause is true of each of its waypoints. Unless that cause is distance, the paths that it names are closed and in the way, and reopening them all would be enough. For each other guide whose closures alone block a way within the limit, it names the closed paths on one such way.
- **Directions and closed paths.** Forward, back or side path is the way that the retreat sets out, and the list under "Closed paths" has every closed path and no open one.†
- **Timetables.** The party keeps to open paths that have times, at its own pace, and is warned where a closed or untimed leg turns it aside. Nothing gets it to an open exit sooner than a row's retreat does, and if it sets out at "Leave by", it finds the exit open.
- **Closing.** Any guide can close any path, and nobody makes up a closure in another's name. A closed leg that's divided or joined keeps all its reasons. "Reopen" works only if the guide's screen sent the reasons that the path has now, and "Take back" removes just the one reason.
- **Who changes what.** Once a section has been set up, only its guide enters its paths, its times and the waypoints inside it. Only a head guide sets the sections, exits, hours and limit. Only its author or a head guide changes an outing, and doing so leaves the plan and its approval alone.
- **The history.** Every change to a traverse has an entry in its author's name, which stays as it is until the traverse is deleted.

† These rest on the route being one unbroken line. That's checked as each change is saved, and tested, but not proved.

The proofs take the store's word for saving rows, take each person's role as given, and say nothing of a call that panics. They don't cover rows that an earlier release saved. Those about approving a revision, closing, reopening and taking back are about the server's present calls, so a new way to do one of those would need its own proof.

Everything else here is only tested. That includes:
- Signing in, invitations and roles are tested, as is keeping visitors out and email addresses from guides.
- All that the page shows and sends is tested, including its words, the preview of a closure, the alerts on the list of traverses and the warning that it's out of date. Its layout on a phone, on paper and with Hebrew or Arabic names is measured in Chromium alone.
- Generated mixes of changes are compared with a plain model, to test that a fair change is accepted and does just what was asked, and that a decision from an old screen is refused.
- That an outing runs forward along the route is tested, and its warnings are only proved if it does.
- Which way round a party takes, which further paths a stretch names, the times of a waypoint's other choices and the estimates between waypoints are tested.
- Which spellings count as the same name is tested, and so is opening data from earlier releases.

To check all this, run `stet prove` and then `stet test --scripts`. The tests need Node 22.15 or later, Chromium and Python 3.

## Limits
Of what the app can tell you about safety:
- The limit is only enforced at waypoints. Partway along a path, safety may be further away, even on an approved plan or an outing that's good to go, and removing a waypoint that's too far can make a plan ready. The Retreats tab and the question before an approval give a caution for such a leg, but not for a side path, and a timetable gives none.
- Only outings go by the exits' hours. Everything else, including an approval, counts every exit as open.
- A timetable leaves out the waypoints' notes, so close a path or unmark an exit if it can't be used.
- A stretch may not name every closure that's in its way. A path that two other guides have both closed can go unnamed behind three quicker ways, though it's still listed under "Closed paths".
- Only a path with the same ends counts as entering a closed one again. The app can't tell that two stages through a new place cover the same ground.
- A lost connection can take about 40 seconds to be noticed, and "This may be out of date" is only on a printout's first sheet. So reload before you print a sheet to carry.

Of people and names:
- A head guide can reopen any path by first handing its section to themselves. Head guides can also demote or disable each other, and what one has approved, or whom they've invited, outlasts that.
- Look-alike letters make a name different, so "Silberhorn" with a Cyrillic о can pass for the real one. So can a twin that an earlier release saved, a name that another guide has given up, and in a stretch or an alert, a side path that's named like a leg.
- The history doesn't keep a waypoint's earlier altitude or note, or the times of its legs when it's removed.

Of size:
- A traverse has up to 200 waypoints, 300 paths and 20 outings. Times and the limit are whole minutes, up to 24 hours.

Known bugs:
- A Close or Take back dialog that's left by the browser's Back button comes up again, unasked, when that traverse is next opened. The Close dialog's reason is then blank, and one press in the Take back dialog may reopen the path, so press Cancel.
- On a phone, the question before a reopening can open scrolled past the first of several long reasons.
- Under `stet run --watch`, the app is on port 8081, but an invitation's link goes to 8080 and opens a blank page. To get links that work there, also set `SMTP=log SITE_URL=http://127.0.0.1:8081`.

## Where things are
NOTES.md has the rules, and what was decided where SPEC.md is silent. AGENTS.md has the habits to keep when you change the code.
- share/ has the plan, and all that's worked out from one, for both the server and the page. Start at plan.stet and retreats.stet. blame.stet finds whose closure has put a waypoint too far, and blame/meaning.stet says what that means. readiness.stet says what stops an approval. For an outing, start at timetable.stet. shown.stet turns a name as it's saved into one that's safe to show.
- src/ is the server. state.stet has the saved data, and rules/ has the rules that every change to it must follow, by subject. access.stet says who may do what. No table is private, since every guide may see all of them.
- site/ is the page, which starts in site/src/app.stet. The parts that its screens share are in form_parts.stet and labels.stet.

The page uses Stet's look, tables, tabs, dialogs, menus and toasts. It leaves these parts:
- extra/zoomable would shrink a long profile until its names couldn't be read, so the drawing scrolls sideways instead.
- `dialog.confirm` isn't used for taking back a reason, since its question vanishes if someone else's change moves the reason's row. That has a dialog of its own.
- Stet's own notice that the page is behind is drawn by site/src/out_of_date.stet instead, since dismissing it would leave the page unable to tell.
- extra/sortable doesn't suit waypoints, since reordering them would void their legs' times.
- widgets/combobox isn't needed for a company's few guides, and a plain select keeps waypoints in walking order.

## Putting it online
Stet's pages are experimental.

For a hosting service, run `stet release --verify --target x86_64-linux-gnu` and then `stet deploy docker`, which adds a Dockerfile and out/backup. Ship everything in out/, and give it these settings. `stet doc DEPLOY BACKUPS` has the rest.
- HOST=0.0.0.0 serves other machines, and PORT is 8080 by default. HOSTS lists the names that people call it by, separated by commas, such as notes.example.com or a router's nas.lan or nas.fritz.box. The server refuses any other, apart from an address or a local name such as localhost.
- STET_BEHIND_PROXY=https says that a proxy in front of it handles TLS. With no proxy, as on a local network, set it to `none`. Passwords and cookies then travel unencrypted.
- DATA is the folder that it saves in, which has to be on a disk that lasts. After the first start, set DATA_THERE=1, so that it won't start empty if that disk is missing. Back it up with `out/backup --from FOLDER --to NEW_FOLDER`, and never with cp.
- ADMIN_EMAIL and ADMIN_PASSWORD add a head guide. Use an address that's yours, since its mail can reset the password. If no head guide can sign in, a new address adds another.
- SMTP is the mail relay's HOST:PORT, and SMTP_LOGIN is user:password@HOST if it needs a login. MAIL_FROM is the sender's address, and SITE_URL is where a mail's links lead. Nobody can be invited without these.
