# Notes

## Rules that must always hold
1. The availability that I'm shown is exact for today's needs, rounded down. A component has one
   chance of failing, however many paths use it.
2. Every component whose failure alone stops my service is listed, and no other is.
3. We never accept a service until every figure is confirmed, every single point of failure is
   tolerated by a reviewer, and the figures support its promise.
4. No service stays accepted with an obstacle, even for a moment, and none is reopened unless a new
   figure or new needs leave it with one.
5. Nobody but me can confirm or change the figure, or list the needs, of a component that I own.
6. A service is accepted only after a whole probation, with the model and promise that were reviewed.
   A reinstatement counts the probation that it has already served.
7. Only reviewers rule, decide and reinstate, and never on their own service.
8. A probation begins only when nothing stands in the way, and has the length that the operator set.
9. The name and time on a figure, list of needs, proposal, ruling or decision are those of its making.
10. My lower figure is never refused for what it does to other people's services, and I'm told
    exactly which ones it reopened. (A full memory or disk can still break this: see README.md.)
11. Everything that my supposed backups share is listed, and nothing else is.
12. Whoever can join can be let in by the admin.
13. No member ever adds more services or components than their quota, and no quota or lack of
    places refuses a figure.
14. Once my probation has begun, other services can't take the room that my acceptance needs. (In
    data from before there were places, a component may be overbooked already: see README.md.)
15. Once I've changed my password, neither the old one nor any earlier token of mine works, even after
    a restart.
16. No component ever needs itself, however long the chain.
17. A service in probation or accepted always fits, and holds a place on all that it reaches. No other
    service ever blocks a change of needs.
18. No service is reinstated while it has an obstacle.
19. Two tiers on up to ten hosts that share a power feed get the same exact figures, and the same
    reopening, whichever tier is written first.
20. My idempotency keys never take more memory than README.md says.
21. A write that I repeat while its key lasts is never done twice. (Joining, logging in and out, and
    changing a password ignore keys: see README.md.)

## Other rules
- Accounts are never renamed or deleted, since records name them. To shut someone out, the admin
  makes them a newcomer again. What they confirmed or decided still stands.
- No admin can be shut out, even by another admin. A password that's forgotten can't be reset.
- A developer may own their service's components, and so confirm the figures that it rests on.
  Whoever registers a component may name themselves as its owner, even if it's a second name for
  someone else's, and the admin can take any component over. The report names each owner, for the
  reviewer to judge.
- One developer speaks for each service. The server doesn't know who their teammates are, so one who
  is a reviewer may review it.
- Only services and components have quotas. Members and reasons have none. The limit on idempotency
  keys is no quota under rule 13: a figure that it refuses can be sent again at once, without a key.
- A request gets `over_quota` only if nothing else is wrong with it, so a name that's taken gets
  `taken` even from a member who has used up their quota.
- When the disk is full, a figure that's the same or higher is refused, to keep the store's reserve
  for lower ones.
- A figure is confirmed once for every service that uses it, and doesn't expire. It stays confirmed
  when the component gets a new owner, and its needs stay too. Components are never removed.
- A model can name only registered components. Something is reported as shared if two members of
  one group reach it, and that group doesn't need all of its members.
- Sharing is found if the model names the same component on both paths, or if needs lead to it from
  both. Sharing that neither says isn't found.
- A model has to fit as it's written, as well as with all that it reaches.
- While a service is `too_large`, its `shortfall`, and the weak points that can be ruled on, are those
  of its model as written.
- A change of needs is judged as a whole. A service that it reopens takes no places, and those that
  it gives up can go to another service in the same change. But it still has to fit.
- A reviewer can't excuse a shortfall. Rulings are about single points of failure, and the
  calculated availability always has to reach the promise.
- Any revision clears all of a service's rulings, even if it changes nothing. Until then a ruling is
  kept, and applies whenever its component is a weak point. A reviewer may replace another's ruling,
  and only the latest is kept.
- A letter that shows nothing, such as the Hangul filler U+3164, doesn't count as a reason's letter.
  Reasons that were saved before they needed one stay as they are.
- A component whose figure is 100% is still a single point of failure, if the model can't do
  without it.
- A probation doesn't end by itself. It lasts until a reviewer accepts or hands back, and its end
  date is fixed when it begins.
- A probation goes on after a lower figure or a change of needs, but can't end in acceptance while
  there's an obstacle.
- A reopened service stays so, even if the figure has gone back up or the needs have shrunk, until a
  reviewer reinstates it, begins a new probation or hands it back.
- A reopened service that's been revised can be reinstated only while its model and promise are the
  ones that served its probation. The model has to be written the same way, in the same order.
- Data from before there were reinstatements doesn't say what a revision replaced. There, a service
  that was revised at or after the time of its reopening needs a new probation.
- A reinstatement gets `needs_probation` only if nothing else is wrong with it.
- A service keeps only its current status, with who gave it and why. There's no history.
- A reopened service keeps its rulings until it's revised. Nobody is notified of a reopening: it's in
  the reply to the owner, and in the service's report.
