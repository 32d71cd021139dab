# Notes

## Rules that must always hold
1. The availability that I'm shown is exact for today's needs, rounded down. A component has one
   chance of failing, however many paths use it.
2. My report lists every component whose failure alone stops my service, and everything that my
   supposed backups share. It lists nothing else as either.
3. No service is accepted or reinstated, or stays accepted even for a moment, unless every figure is
   confirmed, a reviewer tolerates every weak point, and the figures support its promise. None is
   reopened unless a new figure or new needs leave it with an obstacle.
4. A service is accepted only after a whole probation, with the model and promise that were
   reviewed. That probation began with no obstacles, and had the length that the operator set. A
   reinstatement counts the probation that it has already served.
5. A service in probation or accepted always fits, and holds a place on all that it reaches, so
   other services can't take the room that its acceptance needs. No service with another status ever
   blocks a change of needs. (Older data may be overbooked already: see README.md.)
6. Nobody but me can confirm or change the figure, or list the needs, of a component that I own.
7. My lower figure is never refused for what it does to other people's services, for a quota or for
   lack of places, and I'm told exactly which services it reopened. (A full memory or disk can still
   refuse it, and the limit on keys can until I send it without one: see README.md.)
8. No component ever needs itself, however long the chain.
9. Two tiers on up to ten hosts that share a power feed get the same exact figures, and the same
   reopening, whichever tier is written first.
10. Only reviewers rule, decide and reinstate, and never on their own service.
11. The name and time on a figure, list of needs, proposal, ruling or decision are those of its
    making.
12. Whoever can join can be let in by the admin.
13. Once I've changed my password, neither the old one nor any earlier token of mine works, even
    after a restart.
14. No member ever adds more services or components than their quota, and their idempotency keys
    never take more memory than README.md says.
15. A write that I repeat while its key lasts is never done twice. (Joining, logging in and out, and
    changing a password ignore keys: see README.md.)

## Other rules

Members:
- Accounts are never renamed or deleted, since records name them. To shut someone out, the admin
  makes them a newcomer again. What they confirmed or decided still stands.
- No admin can be shut out, even by another admin. A password that's forgotten can't be reset.
- One developer speaks for each service. The server doesn't know who their teammates are, so one who
  is a reviewer may review it.
- A request gets `over_quota` only if nothing else is wrong with it, so a name that's taken gets
  `taken` even from a member who has used up their quota.

Components:
- A developer may own their service's components, and so confirm the figures that it rests on.
  Whoever registers a component may name themselves as its owner, even if it's a second name for
  someone else's, and the admin can take any component over. The report names each owner, for the
  reviewer to judge.
- A figure is confirmed once for every service that uses it, and doesn't expire. It stays confirmed
  when the component gets a new owner, and its needs stay too.
- When the disk is full, a figure that's the same or higher is refused, to keep the store's reserve
  for lower ones.
- A change of needs is judged as a whole. A service that it reopens takes no places, and those that
  it gives up can go to another service in the same change. But it still has to fit.

Models:
- A model can name only registered components, and has to fit as it's written, as well as with all
  that it reaches.
- Sharing is found if the model names the same component on both paths, or if needs lead to it from
  both. Sharing that neither says isn't found.
- A component whose figure is 100% is still a weak point, if the model can't do without it.

Reviews:
- A reviewer can't excuse a shortfall, and can rule only on the weak points that the report lists.
- Any revision clears all of a service's rulings, even if it changes nothing. Until then a ruling is
  kept, even through a reopening, and applies whenever its component is a weak point. A reviewer may
  replace another's ruling, and only the latest is kept.
- A letter that shows nothing, such as the Hangul filler U+3164, doesn't count as a reason's letter.
- A probation doesn't end by itself. It lasts until a reviewer accepts or hands back.
- A reopened service stays so, even if it's revised, the figure has gone back up or the needs have
  shrunk, until a reviewer reinstates it, begins a new probation or hands it back. Nobody is
  notified of a reopening.
- For a reinstatement, a model is the same only if it's written the same way, in the same order. It
  gets `needs_probation` only if nothing else is wrong with it.
- A service keeps only its current status, with who gave it and why. There's no history.
