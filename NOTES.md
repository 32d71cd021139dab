# Notes

## Open questions
SPEC.md is a short brief. These are the choices that its owner may want to change.

- **Should anything else that takes memory be limited?** The quotas limit each member's services and
  components. They don't limit how many members are let in, strangers who join, reviewers' reasons,
  or the idempotency keys that are kept for a day. Together those can still fill a small server, and
  a lower figure that reopens many services is then refused. README.md has the sizes.

## Rules that must always hold
1. The availability that I'm shown is exact, rounded down. A component has one chance of failing,
   however many paths use it.
2. Every component whose failure alone stops my service is listed, and no other is.
3. We never accept a service until every figure is confirmed, every single point of failure is
   tolerated by a reviewer, and the figures support its promise.
4. No service stays accepted on figures that no longer support it, even for a moment, and none is
   reopened while they still do.
5. Nobody but me can confirm or change the figure of a component that I own.
6. A service is accepted only after a whole probation, with the model and promise that were reviewed.
7. Only reviewers rule and decide, and never on their own service.
8. A probation begins only when nothing stands in the way, and has the length that the operator set.
9. The name and time on a figure, proposal, ruling or decision are those of its making.
10. My lower figure is never refused for what it does to other people's services, and I'm told
    exactly which ones it reopened. (A full memory or disk can still break this: see README.md.)
11. Everything that my supposed backups share is listed, and nothing else is.
12. Whoever can join can be let in by the admin.
13. No member ever adds more services or components than their quota, and no quota or lack of
    places refuses a figure.
14. Once my probation has begun, other services can't take the room that my acceptance needs. (In
    data from before there were places, a component may be overbooked already: see README.md.)
15. Once I've changed my password, neither the old one nor any earlier token of mine works, even after
    a restart.

## Other rules
- Accounts are never renamed or deleted, since records name them. To shut someone out, the admin
  makes them a newcomer again. What they confirmed or decided still stands.
- No admin can be shut out, even by another admin. A password that's forgotten can't be reset.
- A developer may own their service's components, and so confirm the figures that it rests on.
  Whoever registers a component may name themselves as its owner, even if it's a second name for
  someone else's, and the admin can take any component over. The report names each owner, for the
  reviewer to judge.
- One developer speaks for each service. The server doesn't know who their teammates are, so one who
  is a reviewer may review it.
- A request gets `over_quota` only if nothing else is wrong with it, so a name that's taken gets
  `taken` even from a member who has used up their quota.
- When the disk is full, a figure that's the same or higher is refused, to keep the store's reserve
  for lower ones.
- A figure is confirmed once for every service that uses it, and doesn't expire. It stays confirmed
  when the component gets a new owner. Components are never removed.
- A model can name only registered components. Something is reported as shared if two members of
  one group use it, and that group doesn't need all of its members.
- The developer says that two backups share something, by naming the same component on both paths.
  Components don't list dependencies of their own, so sharing that a model leaves out isn't found.
- A reviewer can't excuse a shortfall. Rulings are about single points of failure, and the
  calculated availability always has to reach the promise.
- Any revision clears all of a service's rulings, even if it changes nothing. A reviewer may replace
  another's ruling, and only the latest is kept.
- A letter that shows nothing, such as the Hangul filler U+3164, doesn't count as a reason's letter.
  Reasons that were saved before they needed one stay as they are.
- A component whose figure is 100% is still a single point of failure, if the model can't do
  without it.
- A probation doesn't end by itself. It lasts until a reviewer accepts or hands back, and its end
  date is fixed when it begins.
- A probation goes on after a lower figure, but can't end in acceptance while the promise is
  unsupported.
- A reopened service is accepted again only after a whole new probation, even if the figure has gone
  back up.
- A service keeps only its current status, with who gave it and why. There's no history.
- A reopened service keeps its rulings until it's revised. Nobody is notified of a reopening: it's in
  the reply to the owner, and in the service's report.
