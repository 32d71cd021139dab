# Taking Over the Pager

An HTTP service that reviews a team's request for operational support. A developer describes what
their service depends on, and the availability that it promises. The server calculates what those
dependencies can sustain, and lists each single point of failure. Owners confirm their components'
figures and list what those need, a reviewer rules on the weak points, and a probation ends in
acceptance or handback.

                                    ┌─────────(reinstated)─────────┐
                                    ▼                              │
    in_review ──▶ probation ──▶ accepted ──(figure or needs)─▶ reopened ──▶ probation again
        ▲             │             │                              │
        └─(revised)─ handed_back ◀──┴──────────────────────────────┘

## Running it

    stet build
    ADMIN_NAME=root ADMIN_PASSWORD='a long password' PROBATION=2s tmp/main

`PROBATION` is how long a probation lasts, and is `30d` unless it's set. `HOST` and `PORT` default to
127.0.0.1:8080, and the data is kept in the folder `DATA`, or else in data/. `ADMIN_PASSWORD` is only
the admin's first password, so a restart doesn't undo a change to it.

All of the data is also held in memory, which `STET_MEMORY` limits. `512M` is enough for the largest
reopening. Raise it before the data takes half, since nothing is ever removed, and a full memory can
refuse a lower figure.

Each member, even an admin, has a quota: they may submit 300 services and register 2,000 components
in all, whoever owns them or is given them later. The next gets 409 `over_quota`. Refused and repeated
requests use none of it, and nor do records that were saved before there were quotas. A member who
uses all of it on the largest models takes about 20 MB, or 50 MB if those reach many needs. Outside
the quotas, the longest rulings on those services can take 40 MB more, besides any that are kept on
earlier needs, and a member's idempotency keys take 50 MB at most. A service that's revised after a
reopening also keeps the model that served its probation.

In another shell, Ann asks for support, and the admin acts as her reviewer:

    api() { curl -s -X "$2" "127.0.0.1:8080$3" -H "Authorization: Bearer $1" ${4:+--json "$4"}; echo; }
    token() { curl -s "127.0.0.1:8080$1" -d "name=$2&password=a+long+password" | sed 's/.*"token":"\([^"]*\)".*/\1/'; }
    root=$(token /login root) ann=$(token /join ann)
    api $root PUT /members/ann/role '{"role":"engineer"}'
    for name in east west db; do
      api $ann POST /components '{"name":"'$name'","availability_percent":99.9}'
      api $ann PUT /components/$name/figure '{"availability_percent":99.9}'
    done

    # Either server will do, but both use db. So db is a weak point, and the result is 99.8999%.
    api $ann POST /services '{"name":"shop","promise_percent":99.8,"model":
      {"at_least":1,"groups":[{"components":["east","db"]},{"components":["west","db"]}]}}'
    api $root PUT /services/shop/rulings/db '{"revision":1,"verdict":"tolerated","reason":"Restores are rehearsed."}'
    api $root POST /services/shop/probation '{"revision":1}'
    sleep 2
    api $root POST /services/shop/acceptance

    # Ann mistypes a figure, and corrects it. The shop stays reopened until a reviewer reinstates it.
    api $ann PUT /components/db/figure '{"availability_percent":9.99}'  # "reopened":["shop"]
    api $ann PUT /components/db/figure '{"availability_percent":99.9}'
    api $root POST /services/shop/reinstatement '{"reason":"The figure was mistyped."}'  # accepted

## The API

A model is a group of `components` and inner `groups`. It works while `at_least` of them do, or all
of them if that's left out. So two of three is `{"at_least":2,"components":["a","b","c"]}`. Different
components are taken to fail independently. Percentages have up to six decimal places, and names have
lower-case letters, digits, hyphens and underscores. A new `reason` has up to 4,000 bytes, and needs a
letter or a digit, of any script.

Anyone can join, but sees nothing until the admin gives them a role. The roles are `newcomer`,
`engineer`, `reviewer` and admin, and each includes those before it. Nobody can join under an email
address, which is any name with an @ after its first character. Names aren't verified, so the admin
should hear from a person that a name is theirs before giving it a role.

| Request | Who | Body or query |
|-|-|-|
| `POST /join`, `POST /login` | anyone | `name`, `password`. Send the reply's `token` as a bearer token |
| `POST /logout` | a member | |
| `PUT /password` | a member | `password`, `new_password`. The reply is a login's, and their earlier tokens stop working. A wrong `password` gets 403 |
| `PUT /members/:name/role` | admin | `role` |
| `POST /components` | engineer | `name`, an estimated `availability_percent`, and `owner` if it's someone else |
| `PUT /components/:name/figure` | its owner | `availability_percent`, which is then confirmed. The reply lists what was `reopened` |
| `PUT /components/:name/needs` | its owner | `needs`, up to eight different registered components, which replace the last list. The reply is like a figure's |
| `PUT /components/:name/owner` | admin | `owner` |
| `GET /components`, `GET /components/:name` | engineer | `?owner=` |
| `POST /services` | engineer | `name`, `promise_percent`, `model` |
| `PUT /services/:name/proposal` | its developer | `promise_percent`, `model`. Not in probation, or while accepted |
| `PUT /services/:name/developer` | admin | `developer` |
| `GET /services`, `GET /services/:name` | engineer | `?status=` |
| `PUT /services/:name/rulings/:component` | reviewer | the `revision` that was read, `verdict` (`tolerated` or `must_fix`), `reason` |
| `POST /services/:name/probation` | reviewer | `revision` |
| `POST /services/:name/acceptance` | reviewer | |
| `POST /services/:name/reinstatement` | reviewer | `reason`. Only for a service that's `reopened` |
| `POST /services/:name/handback` | reviewer | `reason` |
| `GET /healthz` | anyone | |

A service's report has its `status`, `availability_percent`, `weak_points` with their rulings, the
components that are `shared` by backups, and the `obstacles` that block probation, acceptance and
reinstatement. A list takes `limit`, and `from`, which is the last page's `next`. A refusal has an
`error` code and a `message`.

A reinstatement takes a reopened service that has no obstacles straight back to `accepted`, whatever
reopened it and however long ago. It keeps its rulings, and its `status_details` give the `reason` as
well as who and when. If a revision has left it with a different model or promise from those that
served its probation, it gets 409 `needs_probation`. Its developer can put them back, or a reviewer
can begin a new probation.

A model may reach 32 different components, counting their needs. As written, it may list 200
components and groups, and nest 16 deep. One that reaches over eleven components may also be refused
if its sharing is very tangled. Two tiers whose machines share up to ten hosts always fit, however
many machines each needs, in any order, and whether the model or the machines name the hosts. That
holds whether none, some or all of the hosts need one shared component, such as a power feed.

A component has 250 places. A service takes one on each component that it reaches when its probation
begins or it's reinstated, and gives them up when it's handed back or reopened. The obstacle `full`
lists the components that have none left, and is empty for a service that's in probation or accepted.
Data from before there were places may have more than 250 of those on a component. There, only 250
can be accepted, and no probation begins and nothing is reinstated until a place is free.

## Retries

Send a new `Idempotency-Key` header with each write, and the same one if you have to send that write
again. **A key lasts 24 hours** from when its write was saved, even across restarts. Until then a
repeat isn't done again, and gets the first reply if that was kept. After that it's a new write. A
write that was refused leaves its key unused, and a different request under a used key gets 409
`key_reused`.

**409 `already_done` means that the write was saved,** but its reply wasn't kept. A reply is kept if
it has up to 3,000 bytes, or 2,000 while the memory is half full. So a report with a dozen components
or a long reason isn't, and nor is a long `reopened` list. Don't send the write under a new key. Read
the component or service instead. `GET /services?status=reopened` lists those that are reopened, and
each one's `status_details` say by which change. A member whose role has since been lowered gets 409
`role_lowered` for a repeat, or 403 if it's now too low for that request.

**A member may have 10,000 keys,** which with their replies take 50 MB at most. A write with one more
gets 429 `too_many`, and isn't done. Send it without a key, or wait for the oldest to expire. The
limit never refuses a repeat, a request with no key or another member's. Keys from a release that
had none of these limits keep their replies until they expire.

**Four requests ignore a key,** so that no token is handed out twice. If one of their replies is lost:

| Request | If it was saved, a repeat gets | What to do |
|-|-|-|
| `POST /join` | 409 `taken` | Log in with that name and password. If that fails, the join wasn't saved, so join again |
| `POST /login` | another token | Log in again, and use the new token |
| `POST /logout` | 401 | Send it again. A 401 means that the token no longer works |
| `PUT /password` | 401 | Log in with the new password. If that fails, the old one still holds, so send the change again |

## Needs

A component works only while it's up itself, and everything that it needs works. **Its figure covers
only its own failures,** so leave out the outages that its needs cause. Say that east, west and db are
each up 99.9% of the time by themselves. Either server will do, which looks like 99.9999%. But once
their owner says that both need db, every service that uses them counts it:

    api $ann PUT /components/db/figure '{"availability_percent":99.9}'
    api $ann POST /services '{"name":"blog","promise_percent":99.8,"model":
      {"at_least":1,"components":["east","west"]}}'         # 99.9999, and no weak point
    api $ann PUT /components/east/needs '{"needs":["db"]}'  # east now works 99.8001% of the time
    api $ann PUT /components/west/needs '{"needs":["db"]}'
    api $ann GET /services/blog                             # 99.8999, and db is a weak point

A component shows its `needs`, and who listed them and when in `needs_listed`. A list that would make
it need itself, through any chain, gets 409 `cycle`. A report's `components` has those that the model
names, and then the rest that it reaches, in order of name.

When needs change, every report follows at once. An accepted service is reopened if it's left with a
shortfall, an unconfirmed figure or a weak point that isn't tolerated, and a probation goes on. A
service that stays in probation or accepted takes places on what it gains, and frees those on what it
loses.

A change gets 409 `no_room` if a service in probation or accepted would no longer fit, or couldn't
get a place. The message names one, which a reviewer can hand back. Other services never block a
change. One of those that no longer fits has the obstacle `too_large` and no `availability_percent`,
and the rest of its report covers its model as written, until it's revised or the needs shrink.

A change also gets `no_room` if recalculating the services in probation or accepted takes over
**2,500,000 steps.** That allows 250 services that need two machines from each of two tiers on up to
ten hosts, whether the model or the machines name the hosts, and whichever of them share a power
feed. It allows at least three of any kind. A service counts only if what its components rely on
changes. It takes 300 steps for each ruling on a component that its model names. If it still reaches
any needs, it takes 50 more for each thing that each of those components relies on. It also takes
half a step for each group in its model, and an eighth for each component, for each case that its
calculation tries, which is at most 6,144.

## What's proved, and what's only tested

**Proved of the saved data, after every change.** The server doesn't check these as it runs.
- No component needs itself, through a chain of any length.
- Each saved model names only registered components, and the calculation that's saved with it gives
  its true availability, for the needs that it was made from. The true availability is the sum of the
  chances of all the outages that the model survives, with one chance of failing for each component.
- Every service in probation or accepted fits, and its calculation is made from today's needs.
- Every accepted service has a true availability of at least its promise, on the current figures and
  needs. Each component that it reaches is confirmed, and each single point of failure is tolerated.

That proof begins with an empty store, and covers this build's routes. One example tests that a
calculation from an earlier release is still read the same way.

**Proved for every route, and checked again as each change is saved:**
- A probation begins only when there are no obstacles, and its end date is that moment plus the
  configured length. That date can't be moved.
- A service takes a place on a component only if one of the 250 is free, whether that's for a
  probation, a reinstatement or a change of needs.
- A service is accepted only with no obstacles, and only from a probation whose end date has come or
  by reinstating a reopened one. Its model and promise can't change during probation or acceptance.
- A service is reinstated only with the model and promise that are on record as having served its
  probation, and no revision of a reopened service changes that record. For a probation that began
  before there were reinstatements, the record is worked out from saved times, which is only tested.
- After a figure changes, each accepted service that reaches it is still supported. Only an
  acceptance that's unsupported, or that new needs leave with an obstacle, is reopened.
- Only a component's owner confirms or changes its figure, or lists its needs. Those are registered,
  and don't lead back to it. Only a service's developer revises it, and that clears its rulings.
- Nobody rules on, decides on or reinstates a service if they're its developer, or sent its latest
  proposal. An earlier developer may, once the new one has sent a proposal, even the same one.
- Each confirmed figure, list of needs, proposal, ruling and decision is signed with the member who
  made it, and the time.
- Each new service or component counts for good toward the member who added it, and nobody adds more
  than their quota. That a request within the quota is let through is only tested.

**Proved of a service's report,** through to its JSON:
- Its availability is the true one on the figures that it shows, rounded down to six places. It's
  null just when the service is `too_large`.
- Its weak points are exactly the components whose failure alone stops the model, each with its saved
  verdict and reviewer. Its obstacles are exactly its shortfall, unconfirmed figures, untolerated
  weak points, components with no place left and `too_large`, and it's ready just when there are none.
  Being ready doesn't mean that it has served its probation, or can be reinstated.
- It lists as shared exactly the components that two members of a group reach, where the group doesn't
  need all of its members. So every weak point is listed as shared, unless the model needs it
  outright, with no backup at any level.

It's also proved that looking a service up counts today's needs, unless it's `too_large`. That the
reply to a proposal counts them is only tested. So is that a route reports on the right service, and
so are the report's other fields, such as its status, reasons and times.

**Proved of a new figure:**
- The figure that's saved is the one that was read from the request, for the component that it names.
- An engineer's valid request is refused only if the component is missing or someone else's, or by the
  store's limits below. No rule on the data refuses it.
- The reply's `reopened` list names exactly the accepted services that it leaves short of their
  promises. Those are reopened, and no other service changes.

That the change finishes without a panic, and within the store's limits on time and size, is only
tested, at the largest sizes by the scripts in test/. So is that a lower figure is saved when the disk
is full. It then uses the store's reserve of about 1 MB, and is refused if it needs more than is left.
When the memory is full, one that reopens many services is refused. A refusal changes nothing, so
those services stay accepted until the owner sends the figure again.

**Proved of a change of needs that's saved:** it changes no figure, owner or other component.
The services that it returns as reopened are exactly those that were, and each has an obstacle. No
other status changes, and no service's proposal or revision does. Which changes are refused, that the
route passes on the list and the result, and that it finishes in time, are only tested. Checking a
chain of 30,000 components for a cycle takes about 0.1 s, so one ten times as long may run out of
time, which changes nothing.

**Proved of each step of a review:** the statuses, revisions and obstacles under which a revision, a
ruling, a probation, an acceptance, a reinstatement or a handback is allowed or refused. That its
route lets the right member take that step is only tested. So is that a route uses the model, promise,
revision, verdict or reason that was sent, and that a service which got its places is never refused
by the limit of 250 accepted services.

**Checked as each change is saved, and tested:** that reviewing takes a reviewer, that transfers take
an admin, and the limit of 250 accepted services.

**Only tested:** reading requests and `PROBATION`, the lists, the order of `components` and `full`,
which models fit or are `too_large`, that a ruling outlasts a change of needs, what counts as a
reason, changing a password, opening older data, that whoever joins can be let in, that strangers and
newcomers can't read or change the records, what a repeat gets, the limits on keys, and surviving
crashes and races. The memory that a key takes was measured by hand. Random sequences of requests are
also run against a plain version of the review, which writes out every need and tries every outage,
and each refusal, report and `reopened` list has to agree.

The proofs cover calls that don't panic, and trust the server library's store, clock and sign-in.
