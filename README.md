# Wedding Plate Guarantees

An HTTP service that counts the meals at a wedding against the plates guaranteed to its caterers. It
recommends the revisions that are still permitted, holds plates for guests with dietary needs, warns
when a menu is running out, and settles each function. NOTES.md has the decisions that were made
where the brief is silent.

## Running it

    stet build
    tmp/main

It listens on 127.0.0.1:8080 and keeps its data in data/. `HOST`, `PORT` and `DATA` change those, and
`HOSTS` lists the names that it answers to.

**Set `JOIN_CODE` on any server that strangers can reach.** Without it anyone may sign up, and one
account can fill the server's memory, which stops every wedding's door. Those who hold the code are
trusted, as are the accounts that already exist. It has to be 16 to 100 ASCII letters, digits and
hyphens. With any other value, even an empty one, the server doesn't start.

This serves a small lunch, with curl and GNU date, on a server that has no join code:

```sh
api() { curl -s "127.0.0.1:8080$1" -H "Authorization: Bearer $token" ${2:+--json "$2"}; echo; }
field() { sed "s/.*\"$1\":\"\([^\"]*\)\".*/\1/"; }
at() { date -u -d "$1" +%FT%TZ; }

token=$(curl -s 127.0.0.1:8080/join --json '{"name":"meera","password":"a long password"}' | field token)
wedding=/weddings/$(api /weddings '{"name":"Asha and Dev"}' | field id)
contract=$(api $wedding/contracts '{"caterer":"Kanha","margin_percent":10,"move_percent":20,
  "menus":[{"name":"veg","price":1000},{"name":"jain","price":1200}],
  "deadlines":[{"hours_before":72,"percent":10,"plates":2},{"hours_before":24,"percent":5}]}' | field id)
lunch=$wedding/functions/$(api $wedding/functions '{"name":"Haldi lunch","contract":"'$contract'",
  "starts":"'$(at now)'","ends":"'$(at '5 seconds')'","plates":{"veg":10,"jain":1}}' | field id)
card=$(api $wedding/households '{"name":"Sharma","arrives":"'$(at yesterday)'","leaves":"'$(at '5 days')'",
  "guests":[{"name":"Ravi"},{"name":"Dadi","diet":{"needs":"jain"}}]}' | field card)

api $lunch/walk-ins '{"band":"1","menu":"jain"}'   # set_aside: that plate is Dadi's
api $lunch/scans '{"card":"'$card'"}'              # both are served, and jain is sold out
api $lunch/scans '{"card":"'$card'","guests":[1]}' # second_helping
sleep 5; api $lunch/settlement '{}'                # 9 veg plates are forfeited, and 11200.00 is due
```

## The API
Bodies are JSON, times are RFC 3339 with any offset, and prices are rupees for a plate. `POST /join`
and `POST /login` take a `name` and `password`, and return a `token` to send as a bearer token until
`POST /logout`, for at most 30 days. An account's 21st session ends its idlest one.
A write that repeats an `idempotency-key` header within a day gets the first reply, if
your role still allows it. A refusal has an `error` code, a `message` and often a `field`.
`GET /healthz` says that the service is up.

While `JOIN_CODE` is set, `POST /join` needs a `join-code` header with exactly that value. Otherwise it
gets 403 with the error `join_code`, whether or not the name is taken. Logging in needs no code.

`POST /weddings` takes a `name`, and makes you its planner. `GET /weddings` lists those that you work
at. The other paths begin with `/weddings/:wedding`. The planner may use them all.

| Route | Also for | Takes, or does |
|-|-|-|
| `POST /staff` | | An account's `name`, and a `role` of `coordinator` or `door` |
| `GET /staff`, `DELETE /staff/:id` | | Lists staff, or dismisses one |
| `POST /contracts` | | `caterer`, `menus`, `margin_percent`, `deadlines`, `move_percent`? |
| `GET /contracts` | | Lists them |
| `POST /functions` | | `name`, `contract`, `starts`, `ends`, `plates` by menu, `kind`?, `estimate`? |
| `GET /functions` | all staff | Lists them in order, with their guarantees |
| `GET /functions/:id/recommendations` | | Each menu's expected guests, permitted range, recommended guarantee and any shortfall |
| `GET /forecasts` | | The same for each function that hasn't started, at its likely turnout |
| `POST /functions/:id/revisions` | | New `plates` by menu. All are accepted, or none |
| `PUT /functions/:id/outlook` | | `kind`?, `estimate`?. Replaces both, until it's settled |
| `PUT /functions/:id/times` | | New `starts` and `ends`, until it starts. Returns the function |
| `DELETE /functions/:id` | | Cancels it, if every menu could still be revised to 0 |
| `POST /households` | coordinators | `name`, `arrives`, `leaves`, `guests`, `skips`?. Returns the `card` |
| `PATCH /households/:card` | coordinators | Any of `name`, `arrives`, `leaves`, `skips` |
| `POST /households/:card/guests` | coordinators | `name`, `diet`? |
| `PATCH /households/:card/guests/:number` | coordinators | Any of `name`, `diet`, `is_coming` |
| `GET /households`, `GET /households/:card` | all staff | Lists them, or shows one |
| `POST /functions/:id/scans` | door | `card`, `guests`? by number, and with those a `menu`? |
| `POST /functions/:id/walk-ins` | door | `band`, the label on their wristband, and `menu`? |
| `GET /functions/:id/stock` | all staff | Each menu's plates left, set aside and awaited, and its warning |
| `POST /functions/:id/settlement` | | Settles it once it has ended, after its contract's earlier functions |
| `GET /statement` | | Every bill so far, and their total |

A `?` marks a field that may be left out. Weddings and households are listed in pages: pass a reply's
`next` as `?from=`, with a `limit` of up to 200.

- **Staff** are appointed by any name that logs in to their account, including an email address. **A name
  is only a name:** nobody checks who owns an address, so ask the person which account is theirs.
- **Deadlines.** From `hours_before` a function, a guarantee may move up or down by `percent` of what
  it was then, or by `plates` if that's more. Before the first deadline any revision is allowed, and
  once the function starts none is.
- **A duplicate.** Adding a function gets 409 `duplicate` if the wedding already has one with exactly
  that name, the same contract, and the same moments for its start and end, whatever its plates and
  outlook. Any other refusal comes first, and a canceled function doesn't count. Copies that are already
  stored keep working, and new times are never refused as a duplicate.
- **New times** may be earlier or later, any number of times, and may overlap another function.
  `starts` has to be in the future, and `ends` after it and within 24 hours, or the request gets 400
  with that field. With good times, a settled function gets 409 `settled`, and any other that has
  started gets 409 `started`. The function keeps its id, name, contract, outlook, guarantees and any
  plates that have moved in, and households that skip it still do. The new times decide its place in
  the list, who is expected, when its door opens, when it can be settled and where unused plates go.
- **After new times,** the deadlines that were still ahead count back from the new start. One that's
  then in the past applies at once, to the guarantee as it stands. **A deadline that has passed, or is
  at most 168 hours away, never moves later,** however far the function is put off. That holds even if
  it's near only because the function was brought forward by mistake. Revisions still close at the new
  start. Putting a function off with over a week's notice of a deadline releases it, as canceling
  would, so the planner can then revise it freely and bring it back.
- **Diets** are `"anything"`, `{"prefers":"veg"}` or `{"needs":"jain"}`. Only a need has a plate set
  aside. Other guests get the contract's first menu that's being cooked, if theirs isn't. A need that
  the contract has no menu for is reported in `unmet_needs`.
- **The recommendation** for a menu is the permitted number nearest to its `expected` guests, who
  are those that will eat from it once the advice is followed. Its `shortfall` is those whom it still
  couldn't feed. Any of them who have no need are given plates in the first menus that are being
  cooked and may grow.
- **An outlook** is a function's `kind`, such as `breakfast`, which is spelled like a menu's name, and
  an `estimate` of its turnout, which is a whole percentage from 1 to 200. It changes no guarantee.
- **A guest is expected** if they're coming, their stay overlaps the function, and its id isn't in
  their household's `skips`.
- **At the door,** a scan without `guests` is for everyone on the card who is coming. Each person's
  `outcome` is `served`, `second_helping`, or one of the refusals `set_aside`, `sold_out` and
  `no_menu`. The reply's `warnings` are the menus that are `low` (down to a tenth, or to the last
  plate), `short` (more guests are awaited than plates are left) or `sold_out`.
- **A need comes before a named menu.** A guest with a need who hasn't eaten is `served` from the menu
  that they need, whichever the scan names, if it has a plate that they may have. That's any plate if
  they're expected, and otherwise one that isn't set aside. If it hasn't, or the contract has no such
  menu, the named one is tried, and a refusal names that.
- **Falling back.** If a walk-in, or a guest with no need, can't have a plate of their usual menu,
  they're `served` from the first in the contract's order with one that isn't set aside. They're
  counted and billed there, and their second helpings come from it. If no menu has one, the refusal
  names their usual menu. A request that names a `menu` never falls back, and nor does a guest with a
  need, even one who isn't expected.
- **Two labels are the same band** if they differ only in the case of the letters A to Z, or in spaces
  at either end. Any other difference makes another band.
- **A bill** is for the guarantee, plus any `extra` plates eaten from the margin, less those that were
  `moved_in` and so paid for earlier. Up to `move_percent` of a guarantee moves forward if it isn't
  eaten, to the same menu at later functions under the same contract.
- **A bill's `attendance`** goes by the guest list when the function is settled, and never changes.
  `listed` is the expected guests who have no need. `came` is everyone who was served, including
  walk-ins and guests who weren't expected, but for expected guests with a need. `turnout` is `came`
  as a percentage of `listed`, rounded up, and is left out if either is 0. `ran_out` is true if no
  menu has a plate left that isn't set aside. A function that an earlier build settled has none.

### How a forecast is made
The recommendations assume that every expected guest comes. `GET /forecasts` plans for those who are
likely to. Each of its `forecasts` has the function's `id` and `name`, and a `turnout` from the first
`basis` that applies:

| Basis | If | The turnout is |
|-|-|-|
| `history` | The wedding has a settled function of the same `kind`, under any contract, that has a turnout of at least 25, or has a lower one and ran out | The highest such turnout plus 5, and at most 200. One that ran out counts as at least 100, since those turned away weren't counted |
| `estimate` | The function has one | That estimate |
| `list` | Otherwise | 100 |

A function with no kind has no history, and a settled one can't be given a kind, so set it first.
A turnout below 25 is taken to mean that the door wasn't scanning. **A partly scanned meal that reaches
25 still counts,** and can make a forecast too low.

A menu's `expected` is that percentage of its expected guests who have no need, rounded up, plus all
who need it. The rest of `menus`, `next_deadline` and `unmet_needs` are as in the recommendations. So
if 7 came to a lunch that had 10 listed, the next lunch has a turnout of 75, and 10 guests who eat
anything and 2 who need jain get 8 veg plates and 2 jain. Reading a forecast changes nothing. To
follow it, send its `recommended` plates as a revision. The stock still awaits every expected guest,
so the door may then be warned that a menu is `short`.

### Limits
A planner may have 1,000 weddings, each with 500 staff, 50 contracts, 50 functions, and 3,000
households of 30 guests. A contract may have 12 menus and 12 deadlines, and a guarantee may be for
100,000 plates. A function may be given 24 hours at most, and a longer one gets 400 with the field
`ends`. A scan recounts the guests, which took about 2 ms for 2,000 and 15 ms for 90,000, or 150 ms
if they all have different diets. Settling counts them too, in about 40 ms for 90,000.

Reading the forecasts counts them for each function, while other requests are still served. For 49
functions and 90,000 guests that took 1 s, or 5 s if they all have different diets. If each of them
also needs a different menu that nobody offers, the `unmet_needs` would come to 200 MB, and that
request gets 507.

Data from earlier builds opens as it is. But a build from before forecasts refuses data that has an
outlook or an attendance, so take a backup before you upgrade.

## How sure each rule is
The proofs trust Stet's store, and are about calls that don't panic. They stop short of HTTP: that a
route acts on the request that was sent, and reports the answer that it got, is only tested. They
go by the server's clock, so setting that back can reopen a menu's deadline, until a plate of it
has been served.

### Proved for every route
These hold for any write, including one that's added later. All but the first are also checked as
each write is saved. They say what's never saved, so a server that refused everything would keep them.

| Rule | What's proved |
|-|-|
| Set-aside plates | Handing out a plate never leaves a menu shorter of plates for the expected guests who need it. A revision, new times or a change to the guest list still can |
| Meals | Each meal that's recorded is counted once, at its own function and menu, and no plate is counted without a record. No record is changed or lost, and no count of plates served goes down |
| Moved plates | A bill's moves add up to each menu's `moved_out`. Each names a function of the same wedding and contract that starts once this one has ended, and that menu's `moved_in` there rises by just that many. It changes in no other way |
| Revisions | No revision or cancellation goes past the limit of a deadline that has passed, and new times don't reset such a deadline. No write makes a deadline that's at most 168 hours away fall later, so no series of them does |
| Terms | A function has its contract's menus, prices, margin, share that may move and deadlines. Those never change, except that with new times, each deadline that was still ahead counts back from the new start, unless that would put off one that's at most 168 hours away, and holds the guarantee as it stands. A contract never changes, and nor does a settled function |
| Times | A function's times change only while its old and new starts are both ahead by the server's clock, and never once it has served anyone or is settled. Changing them changes neither its guaranteed plates nor those that have moved in |
| Attendance | Only settling a function records one, and it never changes after that |
| Duplicates | No function is added with the name, contract, start and end of another in its wedding |
| Length | No function is added, or given new times, that would last more than 24 hours |
| Roles | Only the planner makes contracts or changes a function, except that door staff raise its counts of meals. Only the planner and coordinators change households, and only the planner and door staff record meals. On a server that began empty, only the planner chooses staff, and stays the only planner |

### Proved of the code that decides
Settling, the advice and the forecasts are proved for the time, list of functions and headcount that
they're given. That they're given the right ones is only tested.

| Rule | What's proved |
|-|-|
| Plates add up | A settled guarantee is exactly its eaten, forfeited and moved plates. No more move than the contract allows, and none moves twice. No more are served than the guarantee and its margin |
| Needs | Given the headcount, whatever menu a scan names, it ends with each of its guests who has a need, and hadn't eaten, served from that menu, unless that has no plate left that they may have. No scan frees a set-aside plate |
| The door | An expected guest who needs the menu that they're sent to gets a plate if any is left. Any other guest, or a walk-in who names a menu, gets any plate of it that isn't set aside. Someone who has eaten gets a second helping from the same menu, and isn't counted again. The menu in the answer, in their record and whose count rises are the same |
| Falling back | Given the headcount, a walk-in, or a guest with no need, who names no menu gets their usual one if it has a plate that isn't set aside, and otherwise the first that has. They're refused only if none has, and the refusal names their usual menu. Nobody else's first plate comes from a menu other than their own or the one that they named |
| Settling | A function can be settled just when it has ended, and all under its contract that ended by its start are settled. Plates go to the nearest open function with room, and one that may move is forfeited only if none has room |
| Revisions | A revision is accepted just when, for every menu in it, every passed deadline allows it, it covers the plates moved in, and the meal hasn't begun. Each menu then gets its own number. One revision never makes room for another, and nor does waiting |
| New times | Given good times, they're accepted just when the function hasn't started. It gets just those times, and nothing else about it changes but the deadlines that were still ahead. At that moment they give no more room to revise, though a function that's put off may keep its room for longer |
| Headcount | It covers each of the wedding's households once, and puts each awaited guest under their usual menu or in `unmet_needs` |
| Advice | Each recommended number is permitted. As far as that allows, it covers those who have eaten from the menu, and those who will once the advice is followed. No guest who could eat from any menu goes without while one that's being cooked could grow. No plate is advised that nobody would eat, unless the guarantee can't go lower |
| Stock | It has each menu's own counts, and the right warning just when it's low, short or sold out |
| Attendance | Settling records `listed`, `came` and `ran_out` as they're described above, from the guest list and the door's records at that moment. The `turnout` is rounded up, and is left out just when either count is 0 |
| Forecasts | The basis and the turnout are as in "How a forecast is made", and a turnout from history is never below 30. The menus are the advice for that share of each menu's guests who have no need, and all who need it. At 100 they're the recommendations. Each recommended number is permitted, and no permitted one would have a plate for more of those who need that menu |
| Bills | A menu's charge is its price for each plate guaranteed or served, less those moved in |
| Sign-up | Nobody is signed up unless the join code's check has passed during their request to join. With a code, it passes just for the same text, and with none it always does |
| Access | Looking up a caller in a wedding succeeds just for its staff, in a role that may take the action. Anyone who isn't on its staff gets the same refusal from that lookup, whether or not the wedding exists |

### Only checked at run time
- At each settlement, the contract's functions have the same menus in the same order.
- At each change of times, each guarantee has as many deadlines as its contract.

### Only tested
- Replies, including a bill's lines, totals and attendance, the statement, and which functions have a
  forecast. Random weddings are played against a model, with two contracts, meals that overlap or
  meet, whole-card scans, arrivals, departures, skips, outlooks and changes of times.
- Which times are refused with 400, and the `next_deadline` in a reply.
- That an outlook changes nothing else, and that a wedding saved before forecasts keeps its bills
  and can be given new times.
- That each read asks for the right role. That no reply tells another planner about a wedding's
  guests, or tells its coordinators and door staff a price. Timing isn't compared.
- That repeating an idempotency key gets the first reply just when its sender still has the role.
- That a scan's guests get the answers that are proved for one guest alone. That none is refused a
  plate that they're owed, or a spare one that they could fall back to, is proved for the whole scan.
- That a scan's named menu is still tried for everyone but a guest whose need can be met.
- That the door is given no more awaited guests than there are, so it holds back no plate needlessly.
- That any name that logs in to an account appoints it.
- That only a duplicate is refused as one, and only after the other refusals.
- Which labels are the same band.
- That the join code is read from `JOIN_CODE` and compared with the `join-code` header, that a bad
  value stops the server, and that no reply or log shows it.
- That nobody is served before a function starts, and which of two functions that start together
  gets plates first.
- That races, crashes and retries lose nothing and count nobody twice.
