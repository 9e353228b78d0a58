# Reviews

## 2027-01-09, at ac12f1e

Three bugs, all to do with unusual text. I found no wrong retreat, verdict or permission, and no lost data.

### What I tried
All of it was on the built server, with the page in Chromium.
- 4,800 random changes by four people, with three screens left open. After every third, I compared the retreats, the stretches and their causes, a timetable and its verdict with a separate model. They always agreed.
- Taking back a reason: with odd text, as someone else, six calls at once, and while it became or stopped being the last.
- Approving and reopening while another guide closed a path, on a slow network. Reopening across an ended session. Two people editing one waypoint, and two head guides demoting each other at once.
- A visitor's calls, a repeated call, and killing the server during a run of saves.
- Scrolling and printing routes of 30 to 200 waypoints, a plan with 4,000 reasons, and odd numbers in the forms.
- Reopen's question does vanish if its stretch is redrawn, but the guide is told, and the path stays closed.

### Bugs, worst first
Each starts from the example, whose sections are Ann's, Bo's and Cy's.

**1. A long link in one waypoint's note cuts the retreats off the printout.**
- Input: Bo sets Silberhorn's note to `https://example.com/` followed by 150 letters `a`. Print the Retreats tab on A4.
- Right: every row has its direction, way off and time. A note may have 300 characters, and this is the table that a party carries.
- Seen: the PDF's table has only the "From" column. "Go", "The way off" and "Time" are off the paper, for every waypoint, and nothing on the screen warns of it. An ordinary map link of 187 characters lost the last two columns and half of "Go".
- Also: with a link of 300 characters, opening that waypoint's panel on a 360 px phone makes the page 2,342 px wide.

**2. With names in Hebrew or Arabic, a way off is drawn backwards.**
- Input: rename Stone Chapel to `צאלים` (Tzeelim), and Valbella to `ערד` (Arad). Look at Chamois Saddle's row on the Retreats tab, or in an outing's timetable.
- Right: the arrow points from Tzeelim to Arad, which is the order walked, and Arad is the exit.
- Seen: from left to right, it's drawn as Arad → Tzeelim. So the arrow points away from the exit, whichever way the reader reads. The timetable has the same in print, and so does the Retreats tab with Arabic names. The page's text is in the right order, so only a picture or the words' positions show it.
- Also: the number after such a name changes sides, so the heading is drawn as "Oberried to 3 · Arad sections".

**3. Some invisible characters still make a name different.**
- Input: on the Account screen, Cy saves the name U+202E, `nnA`, U+202C. Or `Ann` followed by U+2800, the blank Braille cell.
- Right: it's refused, as `Ann` followed by U+200B is. NOTES.md says that nobody can take another person's name, and that invisible characters don't make one different.
- Seen: both are saved. Cy's section is then labelled "Ann", just as Ann's is, and Cy's closures are shown as Ann's.
- It's the same for places and paths. Wind Gap can be renamed `Silberhorn` + U+2800. Bo can add `Supply track` + U+2800 from Falken Hut to Cable car, and once Ann has closed the real one, the retreat still reads "Cable car by Supply track". A name of just U+3164, which is blank, is accepted too.

### For the owner to decide
README.md or NOTES.md allows each of these, and some have been settled before. I tried each, and it could hurt a user.
1. **An outing is "Good to go" however far it gets from safety between waypoints.** Cy closes Grey Tower – Chamois Saddle, and adds a side path beside it of 10 hours each way. Halfway along, an exit is 7 hours away, against a limit of 2 h 30. Neither the Retreats tab, the approval's question nor the timetable has a caution, since only legs get one.
2. **Removing a waypoint that's too far makes a plan ready.** With Notch couloir closed and a limit of 2 h 50, Bo removes Silberhorn. The plan can be approved, though the joined leg gets 3 h 33 from an exit. The Retreats tab has a caution, but an outing's timetable says just "Good to go".
3. **A neighbour can enter a closed path again, in two stages.** Ann closes Supply track. Bo adds it from Falken Hut to a new "Bend", and on to Cable car. The retreat reads "Bend by Supply track → Cable car by Supply track", and the plan can be approved.
4. **A side path can have a closed leg's name.** Bo adds one called "The Notch – Eagle Col" beside that leg. The timetable warns that it's closed, then reads "Eagle Col by The Notch – Eagle Col", and is good to go.
5. **A closure that cuts off a waypoint raises no alert, if it was too far already.** With a limit of 2 h 20, Cy closes both of Silberhorn's legs. Its stretch says "no way off", but names no closure, and Bo has no alert.
6. **An approval takes no account of hours.** The plan can be approved with Cable car open for one minute a day, and Wind Gap's retreat still goes there. The hours are shown beside it.
7. **A head guide can reopen any path,** by first handing its section to themselves.
8. **A path that two other guides have both closed can go unnamed.** With three quicker ways from The Notch closed by Cy, Bo's alert left out Notch couloir, which Ann and the head guide had closed.
9. **A look-alike letter makes a name different.** "Silberhorn" with a Cyrillic о is accepted beside the real one.
10. **A reason can outlast its danger.** Cy can't take back a lone "Fresh snow" in Bo's section, which is the open question in NOTES.md. And a reason that's taken back from one half of a divided leg covers that ground again once the halves are joined. Both leave the path closed.

## 2027-01-09, a second review, at 9180832

Two small bugs. I found no wrong retreat, verdict or permission, and no saved data was lost. The code hasn't changed since the review above, so I looked where that one didn't.

### What I tried
It was on the built server, with the page in Chromium and a mail relay on the same machine.
- README.md's first steps, from a fresh clone to a guide signing in. `stet release` passed, but its `--verify` and `stet deploy docker` need tools that weren't installed, so I didn't try a backup.
- Accounts: odd addresses, invitations that were withdrawn or disabled, a relay that was down across a crash, resets, disabling someone whose screen was open, and restarts with other values of ADMIN_EMAIL.
- Forms whose waypoints, guides or hours changed while they were open. Back, Forward, reloads, bad addresses, and deleting a traverse that others had open.
- 12,000 calls, many with ids that were wrong or extreme, and HTML in names and reasons. Nothing panicked, and no script ran.
- An outage, a second server on the same data, and a data file cut short. The last two were refused at the start.
- Screens from 320 to 1,280 px, another time zone, and printing from dark mode and from a phone.
- 12 guides closing up to 297 paths among 193 waypoints. The Retreats tab took under half a second.

### Bugs, worst first

**1. If the app is started as README.md says, an invitation's link opens a blank page.**
- Input: in a fresh clone, run README.md's command, `stet run --watch`, with its two settings. Sign in on port 8081, invite Ann on the People screen, and open the link that's printed.
- Right: "Choose a password". README.md gives these steps as the way to add guides.
- Seen: the link is `http://127.0.0.1:8080/reset#…`, and that page stays blank, with no message. So someone who is trying the app can't get a guide signed in. The link works if 8080 is changed to 8081 by hand, and it works under a plain `stet run`.

**2. A Close or Take back dialog that was left by the browser's Back button comes up again unasked.**
- Input: in the example, Bo opens the traverse from the list, chooses "Close" at Notch couloir, and types a reason. He presses Back, and later opens the traverse from the list again.
- Right: the Retreats tab with no dialog, as when a waypoint's or a side path's form is left that way. Or else the dialog with his reason still in it.
- Seen: "Close Notch couloir" covers the page, and its reason is blank, with no notice. Only Forward brings the reason back. "Take back your reason?" comes up again in the same way, even after a visit to the Account screen, and one press there would reopen the path.

The first bug of the review above also comes with a name. One word of 58 letters, as in Llanfairpwllgwyngyll…, makes the Retreats tab 538 px wide on a 390 px screen.

### For the owner to decide
No rule forbids these. I tried each on the example, and it could hurt a user.
1. **A timetable says nothing of a closed side path.** With a limit of 3 h 20, Cy closes Eagle gully for "Avalanche". The outing is good to go, and Eagle Col's retreat is 2 h 35 back over The Notch. The sheet has neither the gully nor the avalanche, so a party in trouble may take the 1 h 50 way that it can see. The Retreats tab draws it in red, with no name or reason until a waypoint is chosen.
2. **A timetable leaves out the waypoints' notes.** Cable car's note says "Out of service until May", and the plan is approved. An outing whose retreats end there is good to go, and doesn't show the note.
3. **A printout doesn't say that the page was out of date.** In an outage the screen says so, but the printed sheet has just "Approved" and "Good to go". Once that notice is dismissed, it doesn't come back: a minute after Cy had closed Notch couloir, Ann's offline screen still said "Good to go", with no warning.
4. **One press of "Unmark exit" drops an exit's hours,** with no question on a plan that isn't approved. Marking it again leaves it always open. The history does record the loss.
5. **The history doesn't keep what a waypoint had.** Ann clears Falken Hut's note and changes 2,580 m to 258 m, and it says only "Edited Falken Hut". "Remove waypoint" asks nothing, and its entry has no altitude, note or times from which to put it back.
6. **What a head guide did outlasts their being disabled.** Their approval still makes outings good to go. An invitation that they sent for a new head guide can still be accepted.
7. **A name that's given up can be taken by another guide.** Ann becomes "Ann Keller", and Cy becomes "Ann". The history then shows Cy's closures as Ann's, beside an older entry that hands a section "to Ann".
8. **On a phone, Reopen's question can open scrolled past its first reason.** With five long reasons at 360 × 640 px, it shows the buttons, but not the path's name or most of the oldest reason.
