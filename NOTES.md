# Notes

## Open questions
The brief is silent on these. Each has been decided as it says here.

- **May a guide close a path in someone else's section?** Yes. Whoever sees the danger can close the path, and only reopening is kept for the section's guide.
- **May the head guide approve a route that's over the limit?** No. To accept a longer retreat, they raise the limit.
- **Does the limit apply between waypoints?** No. The furthest point of each leg is estimated, and gets a caution if it's over the limit, but it doesn't stop an approval.
- **What if a section's guide is away, and a path should be reopened?** The head guide hands the section to someone else, who may be themselves. The history shows that.

## Rules that must always hold
Who may see and do what:
- Only people whom a head guide has invited can sign in. They can all see every traverse, and a visitor sees none.
- Only a head guide sees people's email addresses.
- Only a head guide starts or deletes a traverse, gives out its sections, marks its exits, sets its limit or approves it.
- Only a section's guide enters its waypoints, paths and times.
- Any guide can close any path, in their own name and with a reason.
- Only a section's guide can reopen its paths, or remove one that's closed. The head guide can't, and nor can whoever closed it.

Retreats:
- A retreat is the quickest open way to an exit, using each path's time for the direction walked.
- Nobody is sent along a path that's closed, or whose times haven't been entered.
- A waypoint is only said to have no way off if there really is none.
- Every waypoint of the route that's further from an exit than the limit is in a highlighted stretch. Exactly at the limit is within it.

Approval:
- Any change to a time or a closure removes the approval. So does any other change to the plan, and undoing the change doesn't bring it back.
- The head guide never approves a plan that has changed since they saw it.
- An approved route has all its times, and each of its waypoints is within the limit.
- Every change is in the traverse's history, which nobody can rewrite.
