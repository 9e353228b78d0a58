# Notes

## Open questions
None.

## Rules that must always hold
Who may see and do what:
- Apart from the first head guide, only people who have been invited can sign in. They can all see every traverse and its outings, and a visitor sees none.
- Only a head guide sees people's email addresses.
- Only a head guide starts, renames or deletes a traverse, gives out its sections, sets its limit or its exits' hours, approves it or withdraws the approval.
- Nobody but a head guide changes which places are safe exits, even by editing one.
- Only a section's guide enters its waypoints, paths and times. The waypoints where sections start and end are set by the head guide, and the guides on either side may edit them too.
- Anyone who is signed in may add an outing. Only its author or a head guide changes or deletes it, and it stays its author's.

Closures:
- Any guide can close any path in any section, in their own name and with a reason.
- Only a section's guide can reopen one of its closed paths, remove it, or add a path with the same ends, even by joining two legs. Being head guide, or having closed it, isn't enough.
- A path is never reopened by someone who hasn't been shown every reason for closing it.
- A guide takes back only a reason that they gave themselves, even if they're head guide or the section's guide. That leaves every other reason as it was, on that path and on all the others.
- Dividing a closed leg leaves both halves closed, and a joined leg is closed if either half was.

Retreats:
- A retreat is the quickest open way to an exit, using each path's time for the direction walked. A waypoint is only said to have no way off if there's none along open paths that have times.
- Nobody is sent along a path that's closed, or whose times haven't been entered.
- No side path is given the same name as another between the same two places, so a retreat never reads as if it took a closed one.
- Every waypoint of the route that's further from an exit than the limit is in a highlighted stretch. Exactly at the limit is within it.

Approval and the history:
- Any change to a plan, such as a time, a closure or an exit's hours, removes its approval, and undoing the change doesn't bring that back.
- The head guide never approves a plan that has changed since they saw it.
- A plan is only approved if it has all its times and an open way from its start to its end, and each waypoint of the route is within the limit. To accept a longer retreat, the head guide raises the limit.
- Every change is in the traverse's history, which nobody can rewrite. It goes only when the traverse is deleted.

Outings:
- An outing's retreat is the quickest there is, counting waits, and never treats a shut exit as safety.
- An outing is "Good to go" only on an approved plan, with an open way to its last waypoint, and every place on that way within the limit.
- A timetable tells which path the party takes to each place, and never reads as if it took a closed or untimed one. Wherever such a leg turns the party aside or stops it, the timetable says so.
- Adding, changing or deleting an outing leaves the approval, and an outing never stops a change to the plan.

The sheet that a party carries:
- A printed timetable or retreat table shows every retreat whole and in walking order, whatever guides have typed.
- It names every closed path, with every reason.
- A page that knows it's out of date always says so, also on paper.

## Other rules that a user would notice
People:
- A head guide who is added by ADMIN_EMAIL starts as "Head guide", or "Head guide 2" and so on if that's taken.
- An invitation can't be withdrawn from someone who has a section. A guide whose account is disabled keeps theirs until it's handed over.
- A head guide may hand a section to anyone, including themselves, and back. That's how a path is reopened while its guide is away.

Names:
- No two waypoints of a traverse have the same name, and nobody can take another person's. Case, the kind or number of spaces, and invisible characters don't make a name different. A blank character, such as U+2800 or U+3164, counts as a space.
- A new name for a person, a place or a side path is refused if it shows nothing, or has a character that overrides the direction of writing: U+202A to U+202E, or U+2066 to U+2069. The plain direction marks are accepted. A name that's already saved stays, and stops no other change to its owner or its twin.
- A name is shown without any override or direction mark. It reads in the direction of its first letter, and moves nothing around it. So a way off, a leg's title, a stretch and the lines that sum up a traverse or an outing run from left to right, in walking order. The history's entries aren't held to this.

Planning:
- A section runs from the end of the one before it. Sections are added at the end of the route, and only the last can be removed, while it's blank.
- A side path starts in its own section, and may end at any waypoint or at a new place off the route. Every path can be walked both ways.
- Removing a waypoint joins its legs, and adds up their times. If either had none, or a sum is over 24 hours, the joined leg has to be timed again.
- A waypoint can't be removed while it's an exit, or while a side path joins it.
- While a waypoint is an exit, only a head guide who can edit it anyway may change its name or altitude. Its guide is told that the head guide must unmark it first, and can still edit its note.

Closing a path, and taking back a reason:
- A closure blocks both directions. Any guide can add further reasons, and each is a closure with its own time and entry in the history. Only an exact repeat of a reason that this guide already has on that path is refused. A reopening lifts them all.
- It isn't a reopening when a section's guide adds a path with the same ends as their own closed one. The closed one stays, with its reasons, and a reason that they haven't seen doesn't stop them.
- "Take back" stands beside a person's own reason, in any section, wherever reasons are listed with their authors, but isn't printed. It asks first, quoting the reason, and says so if the approval will go. It adds an entry to the history, where the closing's entry stays.
- Taking back a path's last reason reopens it, so only its section's guide can, and only once they've been told that it will. If it becomes the last while they're being asked, or stops being, they're told and have to press again. Anyone else is told who can reopen the path, and is offered "Add a reason", which is how a mistyped one is put right.
- A reason is known by its path, author, words and time, and taking back one that has gone changes nothing. So an old screen can't take back the same words given again, each half of a divided leg has its own reasons, and a joined leg may have the same words twice, each to be taken back by itself.

Retreats and blame:
- Places off the route are given retreats too, but the limit is only enforced for them when they're on an outing's way.
- If two ways off are equally quick, one is shown, and the waypoint's panel lists the time by each path.
- A waypoint that's too far is put down to distance if it would be so with every path open. It's put down to its own guide if their closures are enough to put it too far, and lifting just those would mend it. Otherwise it's put down to another guide, and only then does the list of traverses alert its guide, naming the closures by others that are in its way.
- A closure is "another guide's" if anyone but the waypoint's own guide made it, and a path that both have closed counts as the other's. Where two sections meet, each of the two guides is taken in turn, so every closure is another's to one of them.
- From each of its waypoints, a stretch names the closures on up to three blocked ways within the limit: the quickest, and then the quickest that avoid those named so far. If other guides' closures alone block such a way, it always names at least one of those. The stretch and the alert also name the closed paths on the quickest such way that each other guide blocks alone. A path that two other guides have both closed is blocked by neither alone.

Approval:
- The open way from start to end may use any legs and side paths, skip waypoints, and take any time. A path with no times counts as open. If there's no such way, the page and the list say so, after any other obstacles.
- An approval that an earlier release saved for a route with no open way stays until the plan next changes. The page and the list show that obstacle beside it.
- Renaming a traverse, or saving a form unchanged, leaves the approval in place.

Hours:
- An exit may have daily hours, in whole minutes from 00:00 to 23:59, with no dates or time zones. Opening comes before closing, and both minutes count as open. Without hours, it's always open.
- Unmarking an exit drops its hours, and so does removing the section that ends there.
- Hours are shown beside their exit, and beside each retreat that ends there. When any exit has hours, the Retreats tab says that it counts them all as open.

Outings:
- An outing has a name, a first waypoint on the route, a later last one, a start time, and a pace from 50% to 300% of the entered times. Each path's time is scaled and rounded up to a minute, but the limit isn't scaled.
- Two outings may have the same name. Saving one unchanged adds nothing to the history.
- A change to an outing doesn't stop an approval that the head guide is about to give. It does stop them from deleting the traverse unseen.
- A party follows the legs without stopping. Where the next is closed or untimed, it takes the quickest open way to whichever later waypoint, up to its last, it can reach soonest, and the earlier one on a tie. That way may turn back, or pass beyond its last waypoint. If there's none, it stops. If two ways round are equally quick, it takes either, and the timetable and the verdict are about that way alone.
- The timetable has a row for each place on that way, including the first, and another each time that the party comes back to one. It always follows the current plan.
- A row that the party reaches by a side path names it, as in "17:55 Eagle Col by Eagle gully". The first row names no path, and nor does one that it reaches by a leg, in either direction.
- The row where a way round begins, or where the party has to stop, warns that the next leg "is closed", with every reason, oldest first, or else that it "has no times yet". No other row has a warning, even if a way round passes a closed leg. The warning stands out, apart from that row's retreat, on a phone and in print too.
- A row's retreat is whichever gets the party soonest to an exit while it's open. It may pass through a shut exit, or wait for one to open, even tomorrow. Waiting counts in its duration, and is shown. If staying at a shut exit is quickest, the direction is "Wait". If two are equally quick, either is shown.
- A retreat that walks to an exit with hours shows "Leave by": the closing time on the day that it gets in, less the walk. Times after midnight read "01:00 +1 day", and then "+2 days".
- A row with no retreat within the limit is too far. It still shows the quickest one, if there's any.
- The verdict is "Good to go", or else each of these that applies, in order: the plan isn't approved, how many rows are too far, and where the party has to stop.
- If an outing's first or last waypoint has been removed, it has no timetable, and the verdict says only that. It can't be saved again until another is chosen.
- The list of traverses shows each person their own outings, with verdicts. A printout has the outing that's open, with its verdict and its whole timetable.

On the screen and on paper:
- A timetable and the Retreats tab list all of the plan's closed paths above the table, under "Closed paths", in the Sections tab's order. Each has a leg's title, or reads as "Eagle gully (side path, Eagle Col to Moos Dam)", and then has every reason, oldest first, without authors. With nothing closed there's no list, and the Retreats tab's figures count 0.
- If a side path has the same two ends as a leg, open or closed, then a timetable's row, a way off and a waypoint's panel say so, as in "Eagle Col by side path North ledge".
- While a page knows that it's behind, it says "This may be out of date": beside a traverse's approval on every tab, and under the heading of the other screens. That can't be dismissed, and goes once the page has caught up. The notice about the connection can be dismissed, except while a dialog is open.
- Long text wraps, whole, on paper and on a phone. Only the drawing shortens names, or scrolls sideways.
