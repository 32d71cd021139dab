# Reviews

## 2027-01-08, at commit 0111dc4

Three bugs, each where the server does less than README.md says. I found no wrong availability, weak
point, reopening or reinstatement, no panic, and no way to act without the right role.

### What I tried, on the built server
- About 39,000 drawn changes, compared with a review of my own that tries every outage. Each run had
  two restarts, and half began on the build from before reinstatements. Every answer agreed.
- About 31,000 pairs of tiers on up to ten hosts, with uneven hosts, shuffled orders, and hosts named
  by the model, by needs or by both. All of them fit.
- Odd numbers, names and settings, misspelled and repeated fields, paging, strangers, a reviewer who
  was shut out, and a model 16 deep through a reopening, a revision and restarts.
- Reinstatements racing each other, a lower figure, for a last place, and against 15 kills. None that
  was acknowledged was lost.
- Large reopenings and changes of needs, which took under 0.5 s, and a cycle of 2,000 components.
- Data that was cut short, missing a file, reached through a link, or opened by two servers.

### Bugs, worst first

**1. One member's idempotency keys take far more than 50 MB, and can block a lower figure.**
- Input: set `STET_MEMORY=256M` and `PROBATION=0`. Ann confirms 32 components, with names of 64
  characters, at 99.999997. 250 accepted services promise 99, and need all 32, with the last repeated
  to make a list of 200. Each ruling has a reason of 4,000 bytes. Ann lowers the last component to 9,
  which reopens all 250. She raises it to 99.99, and Rita reinstates them. One more service, `big`, is
  in review on all 32, with the same rulings. After a restart the process takes 59 MB. Rita replaces
  one of `big`'s rulings 415 times, with the reason `ok` and a new `Idempotency-Key` each time. Ann
  lowers the figure to 9 again.
- Right answer: 200, with all 250 reopened, as before (rule 10). README.md puts a member's keys at
  "about 50 MB for a day", so by its figures this server is under half of its memory.
- What it did: it grew to 133 MB. The figure got 507 `over_memory`, twice, and the services stayed
  accepted.
- The same requests grew it from 64 to 266 MB at `512M` (1,163 keys), and from 63 to 1,016 MB at `2G`
  (5,746 keys), and a restart freed almost none of that. So one member can bring the server to about
  half of its memory, at each limit that I tried. At those two sizes the lower figure was still saved.
- An engineer can do it too. At `512M`, 536 revisions of a model with much sharing added 170 MB in
  8 s. About 40,000 revisions of two tiers on seven hosts added 230 MB.

**2. A change of needs is refused at half the number of services that README.md gives for ten hosts.**
- Input: `web0` to `web9`, `db0` to `db9` and `host0` to `host9` are confirmed at 99.9, and `power` at
  99.99. 250 accepted services, `s000` to `s249`, promise 99.8 and need both of two tiers. The first
  needs two of the ten groups `{"components":["web0","host0"]}` and so on, and the second is the same
  with `db0` and so on. The owner of `host0` sends `{"needs":["power"]}`.
- Right answer: 200, for 250 services or nearly that. README.md says that the limit allows 250 on five
  hosts and "about as many on ten". It doesn't say that this depends on how the hosts are named, and
  its paragraph on what fits treats both ways alike.
- What it did: 409 `no_room`, "the service s126 is one too many to recalculate at once". The change
  went through once 124 services were handed back. When the machines list the hosts as needs, the
  first refusal came at `host6`, and allowed 243. On five hosts, both ways allow 250.

**3. A repeated write doesn't always get the first reply.**
- Input: in bug 1, send each of Rita's rulings twice in a row, with the same key and body.
- Right answer: the same 200 and report. README.md says, with no exception, that "a write that repeats
  an `Idempotency-Key` header gets the first reply".
- What it did: the repeat of her 415th got 409 `already_done`, a code that README.md doesn't mention.
  At `512M` it was her 1,163rd. With ordinary reports of 5 KB at `128M`, it was a member's 8,015th.

### Known gaps that could hurt, for the owner to decide
- **A full memory leaves services accepted on an old figure.** At `128M`, ten engineers filled it
  within their quotas. A lower figure under 250 accepted services then got 507, and they stayed
  accepted.
- **A report can say `is_ready: true` of a service that can't be reinstated.** Lowering a reopened
  service's promise from 99.8 to 99.5 gets `needs_probation`. So does adding `"at_least":1` to a group
  of one, which means the same. README.md says that the developer can put the earlier model and
  promise back, but no report shows them any more. This bears on the open question in NOTES.md.
- **A model's author can reinstate it after a transfer.** Bob, who is a reviewer, wrote `shop`, and
  the admin gave it to Ann. He got `own_service` until she sent his proposal again, unchanged, and Rita
  ruled on it again. Then he got 200.
- **A developer can make a backup out of a second name.** Bob registered and confirmed `db2`, and
  asked for either it or Ann's `db`. His service was ready at 99.99, with nothing to rule on.
- **An owner who is shut out can't lower their figure.** They get 403, and services stay accepted on
  it until the admin gives the component to someone who does.

One more, which no page names: if the data's last bytes are lost after a kill, as in a bad copy, the
server starts without the last change, and only its log says so. A reopened service was accepted
again that way. After a clean stop, it refuses to start on such data.

## 2027-01-08, a second review, at commit aaeef31

Two more bugs. The first refuses an ordinary design, and can leave it accepted with a single point of
failure that nobody is allowed to record. The code hasn't changed, so the three above are still open.

### What I tried, on the built server
- About 8,000 pairs of tiers whose needs were listed one at a time, down to the hosts' power, with a
  report after each. That found bug 1. Another 107,000 pairs, with no power and up to 28 machines in a
  tier, all fit.
- Odd members' names, password changes racing logins and each other before a kill, and idempotency
  keys reused on another path, by another member and after a shut-out.
- 200 races each of two lists that make a cycle, needs against an acceptance, and a ruling on a need
  against a revision. All ended as they should.
- Data from four earlier builds, with a service in each status, through an upgrade, needs and
  reinstatements. No report changed in the upgrade, and each earlier build refused the newer data.
- Seven shapes of model on a chain of 31 needs, with as many services as the limit on steps allows.
  Each change took 0.3 s or less.
- The largest reopenings at `512M`, while up to 200 other callers read reports, guessed passwords or
  sent tangled models. All were saved in under 0.5 s.
- Logins, a change of needs, a handback and restarts once the memory had filled, and models up to
  4,000 deep.

### Bugs, worst first

**1. Two tiers on eight to ten hosts stop fitting once the hosts share a power feed, in one order only.**
- Input: `web0` to `web9`, `db0` to `db9` and `host0` to `host9` are confirmed at 99.9, and `power` at
  99.99. `db0` lists `host0` as its need, and so on. `shop` promises 99.8, and needs both of two tiers.
  The first needs two of the ten groups `{"components":["web0","host0"]}` and so on. The second is
  `{"at_least":2,"components":["db0",…,"db9"]}`. It's accepted. The hosts' owner sends
  `{"needs":["power"]}` for each host in turn, and then `power` is lowered to 90.
- Right answer: 200 for each host, with `host8` reopening `shop`, since `power` is then a weak point.
  It should end at 89.999999, and that's just what happens if the two tiers are written the other way
  round. The model reaches 31 components, and README.md says that two tiers on up to ten hosts "always
  fit, however many machines each needs, in any order, and whether the model or the machines name the
  hosts". A shared power source is SPEC.md's own example.
- What it did: `host6` to `host9` each got 409 `no_room`, "the service shop would be too large to
  calculate". The lower figure then reopened nothing, and `shop` stayed accepted, at 99.999999 with no
  weak point.
- A handback doesn't get that model a review. Once every host needs `power`, a service in review is
  `too_large`, with no weak point, and a new proposal gets 400 `model_too_large`. So does the same
  design on eight hosts, which is 25 components. With the tiers swapped, both get 201.
- Of the choices of how many machines each tier needs, 3 of 64 were refused on eight hosts, 28 of 81 on
  nine, and 48 of 100 on ten. It's the same if the web machines list their hosts too. None was refused
  with the tiers swapped.

**2. Joining, logging in and changing a password ignore `Idempotency-Key`.**
- Input: on fresh data, send `POST /join` twice with the same key and body. Do the same with
  `POST /login`, and with `PUT /password`.
- Right answer: the first reply. README.md says that of any write, with no exception. The first
  review's bug 3 breaks the same sentence, but only after hundreds of keys.
- What it did: the second join got 409 `taken`, and the second login got a different token. The second
  change of password got 401 `bad_key`, or 403 `bad_password` if it used the new token. So someone
  whose first reply was lost is told that a request failed, though it was saved.

### More gaps that could hurt, for the owner to decide
- **One team's service can keep sharing out of another's report.** `wide` is accepted on 32
  components, so listing `power` as a need of one of them, `w0`, gets `no_room`. `pair` promises 99.99
  on either `w0` or `east`, which needs `power`, at 99.9. It stayed accepted, at 99.999998 with no weak
  point. Only the owner is told of the refusal, and only a reviewer can hand `wide` back.
- **A developer can erase a `must_fix`.** Bob sent the same proposal again, and the report no longer
  showed Rita's verdict or reason, so the next reviewer can't tell that she objected. Nor can she
  decline the request, since a handback gets `wrong_status` while it's in review.
- **A probation counts even if the service fell short throughout it.** `db` was lowered to 9 just after
  one began, and raised after its end. The acceptance got 200.
- **Members' names can look the same.** `аnn` and `rіta`, each with one Cyrillic letter, joined beside
  `ann` and `rita`, and could be given roles. Reports show who signed by name alone.
- **A stranger can keep an owner from logging in,** if they share an address. While wrong passwords
  were being sent for Ann, her right one got 429. That's the library's way of holding off guessers, but
  an owner with no token can't lower a figure meanwhile.
