# The Nearest Way Down

A web app in which mountain guides plan a traverse together, a section each. From every waypoint it shows whether the quickest retreat is forward, back or down a side path, and it highlights the stretches that another guide's closure has put too far from safety. The head guide marks the exits, sets the limit and approves the plan, until the next change.

    ADMIN_EMAIL=you@example.com ADMIN_PASSWORD=a-password stet run --watch

Open http://127.0.0.1:8081 and sign in with those, as the head guide. Load the example, and invite guides on the People screen. `stet run` prints the invitations that it would mail. Head guides can demote or disable each other.

`stet prove` checks the proofs, and `stet test --scripts` runs the tests, which need Node 22.15 or later, Chromium and Python 3. NOTES.md has the rules, and what was decided where SPEC.md is silent.

## What's proved, and what's tested
Proved for every plan:
- Each retreat leads to an exit along open paths, and its time adds up theirs for the direction walked.
- No way off is quicker, and a waypoint is left without a retreat only if it has none.
- The stretches hold just those waypoints of the route that are over the limit or cut off. Listing the route's waypoints is only tested.

Proved for every mutation, and also checked as each change is saved:
- Only a section's guide can reopen or remove its closed paths, unless the head guide deletes the whole traverse.
- Any change to a plan, such as a time or a closure, removes its approval.
- Only a head guide approves, and only a plan that has all its times and is within its limit at every waypoint of the route.
- Only a head guide starts or deletes a traverse, or sets its sections, exits or limit.
- Every change to a traverse has an entry in its author's name, which stays as it is until the traverse is deleted. What the entry says is only tested.

Checked as each change is saved, and tested, but not proved: only a section's guide enters its waypoints, paths and times; nobody closes a path in another's name; and a route is one unbroken line.

Only tested: that people can do what they should be able to; which closures are blamed for a stretch; the estimates between waypoints; refusing a decision from a screen that's out of date; signing in, and keeping email addresses from guides; and everything that the page shows.

## Where things are
- share/ has the plan, and all that's worked out from one, for both the server and the page. Start at plan.stet and retreats.stet.
- src/ is the server. state.stet has the saved data and its rules, and access.stet says who may do what. No table is private, since every guide may see all of them.
- site/ is the page, which starts in site/src/app.stet.

The page uses Stet's look, tables, tabs, dialogs, menus and toasts. It leaves these parts:
- extra/zoomable would shrink a long profile until its names couldn't be read, so the drawing scrolls sideways instead.
- extra/sortable doesn't suit waypoints, since reordering them would void their legs' times.
- widgets/combobox isn't needed for a company's few guides, and a plain select keeps waypoints in walking order.

## Putting it online
Stet's pages are experimental.

For a hosting service, run `stet release --verify --target x86_64-linux-gnu` and then `stet deploy docker`, which adds a Dockerfile and out/backup. Ship everything in out/, and give it these settings. `stet doc DEPLOY BACKUPS` has the rest.
- HOST=0.0.0.0 serves other machines, and PORT is 8080 by default. HOSTS lists the names that people call it by, separated by commas, such as notes.example.com or a router's nas.lan or nas.fritz.box. The server refuses any other, apart from an address or a local name such as localhost.
- STET_BEHIND_PROXY=https says that a proxy in front of it handles TLS. With no proxy, as on a local network, set it to `none`. Passwords and cookies then travel unencrypted.
- DATA is the folder that it saves in, which has to be on a disk that lasts. After the first start, set DATA_THERE=1, so that it won't start empty if that disk is missing. Back it up with `out/backup --from FOLDER --to NEW_FOLDER`, and never with cp.
- ADMIN_EMAIL and ADMIN_PASSWORD add a head guide. Use an address that's yours, since its mail can reset the password. If no head guide can sign in, a new address adds another.
- SMTP is the mail relay's HOST:PORT, and SMTP_LOGIN is user:password@HOST if it needs a login. MAIL_FROM is the sender's address, and SITE_URL is where a mail's links lead. Nobody can be invited without these.
