# Taking Over the Pager

This HTTP service reviews a team's request for operational support. Before reliability engineers
take over a service's emergency calls, its developer has to show that the uptime it promises is
plausible. The developer describes what the service depends on, and the server calculates what
availability that can sustain. A reviewer rules on its single points of failure, and a probation
ends in acceptance or handback. If a dependency later turns out to be worse, the server reopens the
acceptance.

## Terms

- A **component** is something that services depend on, such as a database or a power feed. Its
  owner confirms its **figure**, which is how often it's up, and may list its **needs**, which are
  other components that it can't work without.
- A **model** says which components a service depends on, and which of them back each other up. A
  developer's **proposal** is a model with the availability that they promise.
- A service **reaches** the components that its model names, their needs, the needs of those, and so
  on.
- A **weak point** is a component whose failure alone stops the service.
- A service **fits** if its model, with all that it reaches, is small enough to calculate.
- Each component has 250 **places**. A service holds one on each component that it reaches, while
  it's in probation or accepted.
- An **obstacle** is anything that keeps a service from probation or acceptance, such as a weak
  point that no reviewer has tolerated.

## A first review

Build the server and start it, with an admin called root and a probation of two seconds:

    stet build
    ADMIN_NAME=root ADMIN_PASSWORD='a long password' PROBATION=2s tmp/main

Run the rest in another shell. Ann joins, the admin lets her in, and she confirms that each of her
three components is up 99.9% of the time:

    api() { curl -s -X "$2" "127.0.0.1:8080$3" -H "Authorization: Bearer $1" ${4:+--json "$4"}; echo; }
    token() { curl -s "127.0.0.1:8080$1" -d "name=$2&password=a+long+password" | sed 's/.*"token":"\([^"]*\)".*/\1/'; }
    root=$(token /login root) ann=$(token /join ann)
    api $root PUT /members/ann/role '{"role":"engineer"}'
    for name in east west db; do
      api $ann POST /components '{"name":"'$name'","availability_percent":99.9}'
      api $ann PUT /components/$name/figure '{"availability_percent":99.9}'
    done

She asks for support for her shop, which promises 99.8%. Either east or west can serve it, but both
use db:

    api $ann POST /services '{"name":"shop","promise_percent":99.8,"model":
      {"at_least":1,"groups":[{"components":["east","db"]},{"components":["west","db"]}]}}'

The reply is the shop's report, which `GET /services/shop` also gives. These are its main fields:

```json
{
  "status": "in_review",
  "revision": 1,
  "promise_percent": 99.800000,
  "availability_percent": 99.899900,
  "is_ready": false,
  "obstacles": {"shortfall": false, "unconfirmed": [], "needs_ruling": ["db"], "must_fix": [],
                "full": [], "too_large": false},
  "weak_points": [{"component": "db", "ruling": null}],
  "shared": [{"component": "db", "group": "model"}]
}
```

Read `availability_percent` first. It's above the promise, so there's no `shortfall`. But it's
little better than one server would give, and `shared` says why: the two backups both use db. That
makes db a weak point, and `obstacles` says that it needs a ruling before the shop `is_ready`.

The admin acts as the reviewer. They tolerate db, begin the probation, and accept the shop at its
end:

    api $root PUT /services/shop/rulings/db '{"revision":1,"verdict":"tolerated","reason":"Restores are rehearsed."}'
    api $root POST /services/shop/probation '{"revision":1}'
    sleep 2
    api $root POST /services/shop/acceptance

Each reply is the report again. The first has `"is_ready":true`, and the last has
`"status":"accepted"`.

## How a review works

                                    ┌─────────(reinstated)─────────┐
                                    ▼                              │
    in_review ──▶ probation ──▶ accepted ──(figure or needs)─▶ reopened ──▶ probation again
        ▲             │             │                              │
        └─(revised)─ handed_back ◀──┴──────────────────────────────┘

### Models and reports

A model is a group of `components` and inner `groups`. It works while `at_least` of them do, or all
of them if that's left out. So two of three is `{"at_least":2,"components":["a","b","c"]}`.
Different components are taken to fail independently, and one that several paths share has just one
chance of failing.

A report is worked out from today's figures and needs. It lists a component as `shared` if two
members of a group reach it, and that group doesn't need all of its members. Its `components` has
those that the model names, and then the rest that it reaches, in order of name. A service can begin
a probation, be accepted or be reinstated only if it has none of these `obstacles`:

| Obstacle | What it means |
|-|-|
| `shortfall` | The availability is below the promise |
| `unconfirmed` | These components have only an estimate, which their owners haven't confirmed |
| `needs_ruling` | No reviewer has ruled on these weak points |
| `must_fix` | A reviewer has refused to tolerate these weak points |
| `full` | These components have no place left. It's empty for a service that already holds its places |
| `too_large` | The service no longer fits, because its components' needs have grown |

A service that's `too_large` has no `availability_percent`, and the rest of its report covers its
model as written, until it's revised or the needs shrink.

### Needs

A component works only while it's up itself, and everything that it needs works. **Its figure covers
only its own failures,** so leave out the outages that its needs cause. Ann could have written her
model as just east or west, which looks like 99.9999%. Once their owner lists db as a need of both,
the report shows the same 99.8999% and the same weak point as above, and every other service that
uses them counts db too.

A component shows its `needs`, and who listed them and when in `needs_listed`. A list that would
make it need itself, through any chain, gets 409 `cycle`. When needs change, every report follows at
once. A service that stays in probation or accepted takes places on what it gains, and frees those
on what it loses.

### Reopening and reinstatement

A lower figure reopens each accepted service that it leaves with a shortfall. New needs reopen each
one that they leave with a shortfall, an unconfirmed figure or a weak point that isn't tolerated.
The owner's reply lists those as `reopened`, and they give up their places. A probation goes on in
either case, but can't end in acceptance while there's an obstacle.

A reinstatement takes a reopened service that has no obstacles straight back to `accepted`, whatever
reopened it and however long ago. It keeps its rulings, and its `status_details` give the `reason`
as well as who and when. If a revision has left it with a different model or promise from those that
served its probation, it gets 409 `needs_probation`. Its developer can put them back, or a reviewer
can begin a new probation.

## The API

Anyone can join, but sees nothing until the admin gives them a role. The roles are `newcomer`,
`engineer`, `reviewer` and admin, and each includes those before it. Nobody can join under an email
address, which is any name with an @ after its first character. Names aren't verified, so the admin
should hear from a person that a name is theirs before giving it a role.

| Request | Who | Body or query |
|-|-|-|
| `POST /join`, `POST /login` | anyone | `name`, `password`. Send the reply's `token` as a bearer token |
| `POST /logout` | a member | |
| `PUT /password` | a member | `password`, `new_password`. The reply is a login's, and their earlier tokens stop working. A wrong `password` gets 403 |
| `PUT /members/:name/role` | admin | `role` |
| `POST /components` | engineer | `name`, an estimated `availability_percent`, and `owner` if it's someone else |
| `PUT /components/:name/figure` | its owner | `availability_percent`, which is then confirmed. The reply lists what was `reopened` |
| `PUT /components/:name/needs` | its owner | `needs`, up to eight different registered components, which replace the last list. The reply is like a figure's |
| `PUT /components/:name/owner` | admin | `owner` |
| `GET /components`, `GET /components/:name` | engineer | `?owner=` |
| `POST /services` | engineer | `name`, `promise_percent`, `model` |
| `PUT /services/:name/proposal` | its developer | `promise_percent`, `model`. Not in probation, or while accepted |
| `PUT /services/:name/developer` | admin | `developer` |
| `GET /services`, `GET /services/:name` | engineer | `?status=` |
| `PUT /services/:name/rulings/:component` | reviewer | the `revision` that was read, `verdict` (`tolerated` or `must_fix`), `reason` |
| `POST /services/:name/probation` | reviewer | `revision` |
| `POST /services/:name/acceptance` | reviewer | |
| `POST /services/:name/reinstatement` | reviewer | `reason`. Only for a service that's `reopened` |
| `POST /services/:name/handback` | reviewer | `reason` |
| `GET /healthz` | anyone | |

Percentages have up to six decimal places. The names of components and services have lower-case
letters, digits, hyphens and underscores. A `reason` has up to 4,000 bytes, and needs a letter or a
digit, of any script. A list takes `limit`, which is from 1 to 200, or 50 if it's left out, and
`from`, which is the last page's `next`. A refusal has an `error` code and a `message`.

### Retries

Send a new `Idempotency-Key` header with each write, and the same one if you have to send that write
again. **A key lasts 24 hours** from when its write was saved, even across restarts. Until then a
repeat isn't done again, and gets the first reply if that was kept. After that it's a new write. A
write that was refused leaves its key unused, and a different request under a used key gets 409
`key_reused`.

**409 `already_done` means that the write was saved,** but its reply wasn't kept. A reply is kept if
it has up to 3,000 bytes, or 2,000 while the memory is half full. So a report with a dozen
components or a long reason isn't, and nor is a long `reopened` list. Don't send the write under a
new key. Read the component or service instead. `GET /services?status=reopened` lists those that are
reopened, and each one's `status_details` say by which change. A member whose role has since been
lowered gets 409 `role_lowered` for a repeat, or 403 if it's now too low for that request.

**A member may have 10,000 keys,** which with their replies take 50 MB at most. A write with one
more gets 429 `too_many`, and isn't done. Send it without a key, or wait for the oldest to expire.
The limit never refuses a repeat, a request with no key or another member's.

**Four requests ignore a key,** so that no token is handed out twice. If one of their replies is
lost:

| Request | If it was saved, a repeat gets | What to do |
|-|-|-|
| `POST /join` | 409 `taken` | Log in with that name and password. If that fails, the join wasn't saved, so join again |
| `POST /login` | another token | Log in again, and use the new token |
| `POST /logout` | 401 | Send it again. A 401 means that the token no longer works |
| `PUT /password` | 401 | Log in with the new password. If that fails, the old one still holds, so send the change again |

## Limits

**Which models fit.** A model may reach 32 different components, counting their needs. As written,
it may list 200 components and groups, and nest 16 deep. One that reaches over eleven components may
also be refused if its sharing is very tangled. Two tiers whose machines share up to ten hosts
always fit, however many machines each needs, in any order, and whether the model or the machines
name the hosts. That holds whether none, some or all of the hosts need one shared component, such as
a power feed.

**Changes of needs.** A change gets 409 `no_room` if a service in probation or accepted would no
longer fit, or couldn't get a place. The message names one, which a reviewer can hand back. Other
services never block a change. Checking a chain of 30,000 components for a cycle takes about 0.1 s,
so one ten times as long may run out of time, which changes nothing.

A change also gets `no_room` if recalculating the services in probation or accepted takes over
**2,500,000 steps.** That allows 250 services that need two machines from each of two tiers on up to
ten hosts, whether the model or the machines name the hosts, and whichever of them share a power
feed. It allows at least three of any kind. A service counts only if what its components rely on
changes. It takes 300 steps for each ruling on a component that its model names. If it still reaches
any needs, it takes 50 more for each thing that each of those components relies on. It also takes
half a step for each group in its model, and an eighth for each component, for each case that its
calculation tries, which is at most 6,144.

**Quotas.** Each member, even an admin, may submit 300 services and register 2,000 components in
all, whoever owns them or is given them later. The next gets 409 `over_quota`. Refused and repeated
requests use none of a quota. There's no quota on members or on reasons.

**Known gaps.**
- A full memory can refuse a lower figure that reopens many services. A full disk can too, if the
  change needs more than is left of the store's reserve of about 1 MB. A refusal changes nothing, so
  those services stay accepted until the owner sends the figure again.
- An owner who has been made a newcomer again can't lower their figure, so services stay accepted on
  it until the admin gives the component to someone who does.
- While someone at the same address is sending wrong passwords for an owner, the owner's login may
  get 429, and without a token they can't lower a figure.
- A need that gets `no_room` because of one team's service is missing from every other report too,
  and only the component's owner is told.
- A probation counts even if the service fell short throughout it, so long as it has no obstacle
  when it's accepted.
- A developer can erase a `must_fix` by sending the same proposal again, and a reviewer can't hand
  back a service that's still `in_review`.
- A reopened service that's been revised may show `is_ready` and still get `needs_probation`, and no
  report shows the model and promise that served its probation.
- A service's earlier developer may review it once the new one has sent a proposal, even the same
  one.
- Members' names can look the same, as when one has a Cyrillic letter, and reports show who signed
  by name alone.
- If the data's last bytes are lost after a kill, as in a bad copy, the server starts without the
  last change, and only its log says so.

## Operating the server

| Setting | Default | What it is |
|-|-|-|
| `ADMIN_NAME`, `ADMIN_PASSWORD` | | The admin and their first password. A restart doesn't undo a change of password |
| `PROBATION` | `30d` | How long a probation lasts. Its end date is fixed when it begins |
| `HOST`, `PORT` | 127.0.0.1, 8080 | Where the server listens |
| `DATA` | data | The folder that the data is kept in |
| `STET_MEMORY` | | The most memory that the server may use |

All of the data is also held in memory, and `512M` is enough for the largest reopening. Raise the
limit before the data takes half of it, since no component or service is ever removed, and a full
memory can refuse a lower figure.

A member who uses their whole quota on the largest models takes about 20 MB, or 50 MB if those reach
many needs. The longest rulings on those services can take 40 MB more, besides any that are kept on
earlier needs, and a member's idempotency keys take 50 MB at most. A service that's revised after a
reopening also keeps the model that served its probation.

### Older data

The server opens data from earlier releases, which may differ in these ways:
- Records from before there were quotas use none of anyone's quota.
- Reasons from before they needed a letter or a digit stay as they are.
- Data from before there were places may have over 250 services in probation or accepted on a
  component. There, only 250 can be accepted, and no probation begins and nothing is reinstated
  until a place is free.
- Data from before there were reinstatements doesn't say what a revision replaced. There, a service
  that was revised at or after the time of its reopening needs a new probation.
- Idempotency keys from before they had limits keep their replies until they expire.

## What's proved

The proofs cover calls that don't panic, and trust the server library's store, clock and sign-in.
The *true* availability is the sum of the chances of all the outages that a model survives.

The saved data always meets these conditions, if it began empty and only this build has changed it:
- No component needs itself, through a chain of any length.
- Each model names only registered components, and its saved calculation gives its true
  availability, for the needs that it was made from.
- Every service in probation or accepted fits, and its calculation is made from today's needs.
- Every accepted service has a true availability of at least its promise. Each component that it
  reaches is confirmed, and each weak point is tolerated.

On such data, a report and a change give the right answer:
- A service that's looked up counts today's needs, unless it's `too_large`.
- A service's report, through to its JSON, has its true availability rounded down to six places, or
  null just when it's `too_large`. It has exactly its weak points with their verdicts and reviewers,
  what its backups share, and its obstacles, and it's ready just when there are none.
- No rule on the data refuses an owner's figure, and it's saved as it was read from the request. The
  reply names exactly the accepted services that it leaves short of their promises. Those are
  reopened, and no other service changes.
- A change of needs that's saved alters no figure, owner, other component or proposal. It returns
  exactly the services that it reopens, each of which has an obstacle, and changes no other status.
- Once a route has let a member take a step of a review, the service allows it just when its status,
  revision, obstacles, weak points, end date and served proposal do.

No route can break these rules, which are also checked as each change is saved:
- Only a component's owner confirms or changes its figure, or lists its needs. Only a service's
  developer revises it, and that clears its rulings.
- Nobody rules on, decides on or reinstates a service if they're its developer, or sent its latest
  proposal.
- A probation begins only with no obstacles, and its end date is fixed at the configured length.
- A service is accepted only with no obstacles, and only once that date has come, or by reinstating
  it with the model and promise that are on record as having served. Those can't change during
  probation or acceptance, and no revision of a reopened service changes the record.
- A service takes a place only if one of the 250 is free.
- Only an acceptance that's unsupported, or that new needs leave with an obstacle, is reopened.
- Each confirmed figure, list of needs, proposal, ruling and decision is signed with the member who
  made it, and the time.
- Each new service or component counts for good toward the member who added it, within their quota.

## What's only tested

- **Roles.** Strangers and newcomers can't read or change the records, and the right member can take
  each step. That reviewing takes a reviewer, and a transfer an admin, is also checked on every
  change.
- **Accounts and retries.** This covers joining and being let in, changing a password, what a repeat
  gets, and the limits on keys. The memory that a key takes was measured by hand.
- **Reading requests.** This covers `PROBATION`, what counts as a reason, and that a route uses the
  service, model, promise, list of needs, revision, verdict or reason that was sent.
- **The rest of a reply.** This covers the lists, a report's status, reasons, times and order, that
  the reply to a proposal counts today's needs, and that the reply to a change of needs passes on
  its result.
- **Which requests get through.** This covers which models fit, which changes of needs are refused,
  and that a request within its quota isn't. It also covers the limit of 250 accepted services,
  which is checked on every change, and never refuses a service that got its places.
- **Rulings.** A ruling outlasts a change of needs.
- **Older data.** It opens, its saved calculations are read as they were, and the proposal that
  served its probation is worked out from saved times.
- **Size and failures.** The largest changes finish without a panic, and within the store's limits.
  A lower figure is saved on a full disk, and the data survives crashes and races.

Random sequences of requests are also run against a plain version of the review, which writes out
every need and tries every outage. Each refusal, report and `reopened` list has to agree with it.
