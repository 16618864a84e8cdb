# Wedding Plate Guarantees

This is an HTTP service for a wedding planner who has to tell caterers how many will eat. It counts
the meals that are served against the plates that were promised, and works out what each caterer is owed.

A **function** is one of the wedding's meals, such as the Haldi lunch. It's catered under a **contract**,
which lists the caterer's **menus**, such as veg and jain, and their prices. A **guarantee** is the number
of plates of one menu that the planner promises to pay for at one function, whether or not they're eaten.
The caterer cooks that many, and a **margin** on top. A **revision** changes a guarantee, and the
contract's **deadlines** allow smaller and smaller ones as the meal nears.

The work has four parts, and each has a section below.
1. In [planning](#planning), the planner records contracts and functions, and revises the guarantees
   with the service's advice.
2. The family's coordinators keep the [guests'](#guests) arrivals and diets up to date.
3. At [the door](#the-door), staff scan each household's card. The service holds plates for guests with
   dietary needs, and warns when a menu is running out.
4. In [settling](#settling), the planner closes a function and gets its bill. Some uneaten plates may
   move forward to later functions.

[How sure each rule is](#how-sure-each-rule-is) says what's proved and what's only tested. NOTES.md has
the rules that must always hold, and the finer points that this page leaves out.

## Running it

    stet build
    tmp/main

It listens on 127.0.0.1:8080 and keeps its data in data/. `HOST`, `PORT` and `DATA` change those, and
`HOSTS` lists the names that it answers to.

**Set `JOIN_CODE` on any server that strangers can reach.** Without it anyone may sign up, and one
account can fill the server's memory, which stops every wedding's door. Those who hold the code are
trusted, as are the accounts that already exist. It has to be 16 to 100 ASCII letters, digits and
hyphens. With any other value, even an empty one, the server doesn't start.

Data from earlier builds opens as it is. But a build from before forecasts refuses data that has an
outlook or an attendance, so take a backup before you upgrade.

### One lunch, from promise to bill
With the server running on new data and no join code, paste this into another shell. It needs bash, curl
and GNU date. The lunch starts five seconds after it's added and lasts five more, so paste it all at once.

```sh
api() { curl -s "127.0.0.1:8080$1" -H "Authorization: Bearer $token" ${2:+--json "$2"}; echo; }
field() { sed "s/.*\"$1\":\"\([^\"]*\)\".*/\1/"; }
at() { date -u -d "$1" +%FT%TZ; }

# Meera signs up, and agrees that in the last 24 hours a guarantee may change by only 20%.
token=$(curl -s 127.0.0.1:8080/join --json '{"name":"meera","password":"a long password"}' | field token)
wedding=/weddings/$(api /weddings '{"name":"Asha and Dev"}' | field id)
contract=$(api $wedding/contracts '{"caterer":"Kanha","margin_percent":10,
  "menus":[{"name":"veg","price":1000},{"name":"jain","price":1200}],
  "deadlines":[{"hours_before":24,"percent":20}]}' | field id)

# She guarantees 10 veg plates and 1 jain, but only Ravi and Dadi are coming.
lunch=$wedding/functions/$(api $wedding/functions '{"name":"Haldi lunch","contract":"'$contract'",
  "starts":"'$(at '5 seconds')'","ends":"'$(at '10 seconds')'","plates":{"veg":10,"jain":1}}' | field id)
card=$(api $wedding/households '{"name":"Sharma","arrives":"'$(at yesterday)'","leaves":"'$(at '5 days')'",
  "guests":[{"name":"Ravi"},{"name":"Dadi","diet":{"needs":"jain"}}]}' | field card)

api $lunch/recommendations                          # veg may be 8 to 12, and 8 is recommended
api $lunch/revisions '{"plates":{"veg":1}}'         # out_of_range
api $lunch/revisions '{"plates":{"veg":8}}'         # 8 veg plates are now guaranteed

sleep 5
api $lunch/walk-ins '{"band":"1","menu":"jain"}'    # set_aside: that plate is Dadi's
api $lunch/scans '{"card":"'$card'"}'               # both are served, and jain is sold out
api $lunch/scans '{"card":"'$card'","guests":[1]}'  # second_helping

sleep 5
api $lunch/settlement '{}'                          # 7 veg plates are forfeited, and 9200.00 is due
```

## Requests, accounts and staff
Bodies are JSON, times are RFC 3339 with any offset, and prices are rupees for a plate. A refusal has an
`error` code, a `message` and often a `field`. Weddings and households are listed in pages: pass a reply's
`next` as `?from=`, with a `limit` of up to 200. `GET /healthz` says that the service is up.

A write that repeats an `idempotency-key` header within a day gets the first reply, if your role still
allows it. **A household, guest or contract that's sent twice with no idempotency key is added twice.**

`POST /join` and `POST /login` take a `name` and `password`, and return a `token`. Send that as a bearer
token. It lasts until it's sent to `POST /logout`, and for at most 30 days. An account's 21st session ends
its idlest one. **No password can be changed or reset,** so a planner who forgets theirs can't get back
to their weddings.

While `JOIN_CODE` is set, `POST /join` needs a `join-code` header with exactly that value. Otherwise it
gets 403 with the error `join_code`, whether or not the name is taken. Logging in needs no code.

`POST /weddings` takes a `name`, and makes you its planner. `GET /weddings` lists those that you work
at. In the tables of routes, each path follows `/weddings/:wedding`, and a `?` marks a field that may be
left out. The planner may use every route.

| Route | Also for | Takes, or does |
|-|-|-|
| `POST /staff` | | An account's `name`, and a `role` of `coordinator` or `door` |
| `GET /staff`, `DELETE /staff/:id` | | Lists staff, or dismisses one |

Staff are appointed by any name that logs in to their account, including an email address. **A name is
only a name:** nobody checks who owns an address, so ask the person which account is theirs.

## Planning
| Route | Also for | Takes, or does |
|-|-|-|
| `POST /contracts` | | `caterer`, `menus`, `margin_percent`, `deadlines`, `move_percent`? |
| `GET /contracts` | | Lists them |
| `POST /functions` | | `name`, `contract`, `starts`, `ends`, `plates` by menu, `kind`?, `estimate`? |
| `GET /functions` | all staff | Lists them in order, with their guarantees |
| `GET /functions/:id/recommendations` | | Each menu's expected guests, permitted range, recommended guarantee and any shortfall |
| `GET /forecasts` | | The same for each function that hasn't started, at its likely turnout |
| `POST /functions/:id/revisions` | | New `plates` by menu. All are accepted, or none |
| `PUT /functions/:id/outlook` | | `kind`?, `estimate`?. Replaces both, until it's settled |
| `PUT /functions/:id/times` | | New `starts` and `ends`, until it starts. Returns the function |
| `DELETE /functions/:id` | | Cancels it, if every menu could still be revised to 0 |

### Contracts and functions
A contract's `margin_percent` is how much the caterer cooks above a guarantee, and its `move_percent` is
how much of a guarantee may move forward if it isn't eaten. A menu is being cooked at a function if its
guarantee is above 0. **List the main menu first in a contract,** since the first that's being cooked is
the usual one for everyone whose diet doesn't send them to another.

Adding a function gets 409 `duplicate` if the wedding already has one with exactly that name, the same
contract, and the same moments for its start and end, whatever its plates and outlook. Names that differ
even in case or spaces are different. Any other refusal comes first, and a canceled function doesn't
count. Copies that are already stored keep working, and new times are never refused as a duplicate.

### Revising a guarantee
From a deadline's `hours_before` a function, a guarantee may move up or down by `percent` of what it was
then, or by `plates` if that's more. Before the first deadline any revision is allowed, and once the
function starts none is.

The recommendation for a menu is the permitted number nearest to its `expected` guests, who are those
that will eat from it once the advice is followed. Its `shortfall` is those whom it still couldn't feed.
Any of them who have no dietary need are given plates in the first menus that are being cooked and may
grow. A need that the contract has no menu for is reported in `unmet_needs`.

### Changing a function's times
New times may be earlier or later, any number of times, and may overlap another function. `starts` has to
be in the future, and `ends` after it and within 24 hours, or the request gets 400 with that field. With
good times, a settled function gets 409 `settled`, and any other that has started gets 409 `started`. So
**a late meal can't be put off after its planned start, and guests who arrive after its planned end
aren't expected,** which means that no plate is set aside for them.

The function keeps its id, name, contract, outlook, guarantees and any plates that have moved in, and
households that skip it still do. The new times decide its place in the list, who is expected, when its
door opens, when it can be settled and where unused plates go.

The deadlines that were still ahead count back from the new start. One that's then in the past applies at
once, to the guarantee as it stands. A deadline that has passed, or is at most 168 hours away, never moves
later, however far the function is put off. So **a function that's moved inside a deadline by mistake
stays held to it,** even if it's moved straight back. Revisions still close at the new start. Putting a
function off with over a week's notice of a deadline releases it, as canceling would, so the planner can
then revise it freely and bring it back.

### How a forecast is made
The recommendations assume that every expected guest comes. `GET /forecasts` plans for those who are
likely to, going by each function's outlook. That's its `kind`, such as `breakfast`, which is spelled like
a menu's name, and an `estimate` of its turnout, which is a whole percentage from 1 to 200. An outlook
changes no guarantee.

Each of the reply's `forecasts` has the function's `id` and `name`, and a `turnout` from the first `basis`
that applies:

| Basis | If | The turnout is |
|-|-|-|
| `history` | The wedding has a settled function of the same `kind`, under any contract, that has a turnout of at least 25, or has a lower one and ran out | The highest such turnout plus 5, and at most 200. One that ran out counts as at least 100, since those turned away weren't counted |
| `estimate` | The function has one | That estimate |
| `list` | Otherwise | 100 |

A function with no kind has no history, and a settled one can't be given a kind, so set it first.
A turnout below 25 is taken to mean that the door wasn't scanning. **A partly scanned meal that reaches
25 still counts,** and can make a forecast too low.

A menu's `expected` is that percentage of its expected guests who have no need, rounded up, plus all
who need it. The rest of `menus`, `next_deadline` and `unmet_needs` are as in the recommendations. So
if 7 came to a lunch that had 10 listed, the next lunch has a turnout of 75, and 10 guests who eat
anything and 2 who need jain get 8 veg plates and 2 jain. Reading a forecast changes nothing. To
follow it, send its `recommended` plates as a revision. The stock still awaits every expected guest,
so the door may then be warned that a menu is `short`.

## Guests
A household is a party of guests who travel together and share a card.

| Route | Also for | Takes, or does |
|-|-|-|
| `POST /households` | coordinators | `name`, `arrives`, `leaves`, `guests`, `skips`?. Returns the `card` |
| `PATCH /households/:card` | coordinators | Any of `name`, `arrives`, `leaves`, `skips` |
| `POST /households/:card/guests` | coordinators | `name`, `diet`? |
| `PATCH /households/:card/guests/:number` | coordinators | Any of `name`, `diet`, `is_coming` |
| `GET /households`, `GET /households/:card` | all staff | Lists them, or shows one |

A guest is expected at a function if they're coming, their stay overlaps it, and its id isn't in their
household's `skips`. They're awaited until they've eaten there.

A diet is `"anything"`, a preference such as `{"prefers":"veg"}`, or a need such as `{"needs":"jain"}`.
Only an expected guest with a need has a plate set aside. A guest's usual menu is the one that they need,
or the one that they prefer if it's being cooked, or else the contract's first that's being cooked.
**A guest who only prefers veg may fall back to meat, so record a strict vegetarian's diet as a need.**

## The door
The door opens when a function starts, and stays open after its planned end, until it's settled. Someone
with no card is a walk-in, and is known by the label on a wristband that the door gives them. Two labels
are the same band if they differ only in the case of the letters A to Z, or in spaces at either end.

| Route | Also for | Takes, or does |
|-|-|-|
| `POST /functions/:id/scans` | door | `card`, `guests`? by number, and with those a `menu`? |
| `POST /functions/:id/walk-ins` | door | `band`, the label on their wristband, and `menu`? |
| `GET /functions/:id/stock` | all staff | Each menu's plates left, set aside and awaited, and its warning |

A scan without `guests` is for everyone on the card who is coming. **A scan can't be undone, and a whole
card's scan counts even those who aren't there,** so list the `guests` if only some are at the door.

Each person's `outcome` is `served`, `second_helping`, or one of the refusals `set_aside`, `sold_out` and
`no_menu`. The reply's `warnings` are the menus that are `low` (down to a tenth, or to the last plate),
`short` (more guests are awaited than plates are left) or `sold_out`.

The first of these that applies decides a person's menu:
1. Someone who has eaten gets a second helping from the same menu, and isn't counted again.
2. A guest with a need is served from that menu, whichever the scan names, if it has a plate that they
   may have. That's any plate if they're expected, and otherwise one that isn't set aside.
3. If the request names a `menu`, only that one is tried, and a refusal names it.
4. A guest with a need is otherwise refused. They never fall back, even if they aren't expected.
5. Anyone else gets their usual menu, which for a walk-in is the first that's being cooked. If it has no
   plate for them, they fall back to the first in the contract's order with one that isn't set aside, and
   are counted and billed there. If no menu has one, the refusal names their usual menu.

## Settling
| Route | Also for | Takes, or does |
|-|-|-|
| `POST /functions/:id/settlement` | | Settles it once it has ended, after its contract's earlier functions |
| `GET /statement` | | Every bill so far, and their total |

A bill is for the guarantee, plus any `extra` plates eaten from the margin, less those that were
`moved_in` and so paid for earlier. Up to `move_percent` of a guarantee moves forward if it isn't eaten, to
the same menu at later functions under the same contract. Any other uneaten plates are forfeited.
**A function that has been given moved plates can't be canceled,** or revised below them.

A bill's `attendance` goes by the guest list when the function is settled, and never changes. So **settle
a meal before adding guests whose stay covers it, or its turnout falls,** and with it any forecast that
goes by that meal. A function that an earlier build settled has no attendance.
- `listed` is the expected guests who have no need.
- `came` is everyone who was served, including walk-ins and guests who weren't expected, but for expected
  guests with a need.
- `turnout` is `came` as a percentage of `listed`, rounded up, and is left out if either is 0.
- `ran_out` is true if no menu has a plate left that isn't set aside.

## Limits
A planner may have 1,000 weddings, each with 500 staff, 50 contracts, 50 functions, and 3,000
households of 30 guests. A contract may have 12 menus and 12 deadlines, and a guarantee may be for
100,000 plates. A function may be given 24 hours at most, and a longer one gets 400 with the field
`ends`. A scan recounts the guests, which took about 2 ms for 2,000 and 15 ms for 90,000, or 150 ms
if they all have different diets. Settling counts them too, in about 40 ms for 90,000.

Reading the forecasts counts them for each function, while other requests are still served. For 49
functions and 90,000 guests that took 1 s, or 5 s if they all have different diets. If each of them
also needs a different menu that nobody offers, the `unmet_needs` would come to 200 MB, and that
request gets 507.

## How sure each rule is
A proved rule holds for every input, and a tested one for the cases that were tried. `stet prove --thorough`
checks the proofs, and `stet test --thorough --scripts` runs the tests.

The proofs trust Stet's store, and are about calls that don't panic. They stop short of HTTP: that a
route acts on the request that was sent, and reports the answer that it got, is only tested. They
go by the server's clock, so setting that back can reopen a menu's deadline, until a plate of it
has been served.

### Proved for every route
These hold for any write, including one that's added later. All but the first are also checked as
each write is saved. They say what's never saved, so a server that refused everything would keep them.

| Rule | What's proved |
|-|-|
| Set-aside plates | Handing out a plate never leaves a menu shorter of plates for the expected guests who need it. A revision, new times or a change to the guest list still can |
| Meals | Each meal that's recorded is counted once, at its own function and menu, and no plate is counted without a record. No record is changed or lost, and no count of plates served goes down |
| Moved plates | A bill's moves add up to each menu's `moved_out`. Each names a function of the same wedding and contract that starts once this one has ended, and that menu's `moved_in` there rises by just that many. It changes in no other way |
| Revisions | No revision or cancellation goes past the limit of a deadline that has passed, and new times don't reset such a deadline. No write makes a deadline that's at most 168 hours away fall later, so no series of them does |
| Terms | A function has its contract's menus, prices, margin, share that may move and deadlines. Those never change, except that with new times, each deadline that was still ahead counts back from the new start, unless that would put off one that's at most 168 hours away, and holds the guarantee as it stands. A contract never changes, and nor does a settled function |
| Times | A function's times change only while its old and new starts are both ahead by the server's clock, and never once it has served anyone or is settled. Changing them changes neither its guaranteed plates nor those that have moved in |
| Attendance | Only settling a function records one, and it never changes after that |
| Duplicates | No function is added with the name, contract, start and end of another in its wedding |
| Length | No function is added, or given new times, that would last more than 24 hours |
| Roles | Only the planner makes contracts or changes a function, except that door staff raise its counts of meals. Only the planner and coordinators change households, and only the planner and door staff record meals. On a server that began empty, only the planner chooses staff, and stays the only planner |

### Proved of the code that decides
Settling, the advice and the forecasts are proved for the time, list of functions and headcount that
they're given. That they're given the right ones is only tested.

| Rule | What's proved |
|-|-|
| Plates add up | A settled guarantee is exactly its eaten, forfeited and moved plates. No more move than the contract allows, and none moves twice. No more are served than the guarantee and its margin |
| Needs | Given the headcount, whatever menu a scan names, it ends with each of its guests who has a need, and hadn't eaten, served from that menu, unless that has no plate left that they may have. No scan frees a set-aside plate |
| The door | A guest who hasn't eaten is sent to any menu that's named, unless their need can be met. An expected guest who needs the menu that they're sent to gets a plate if any is left. Any other guest, or a walk-in who names a menu, gets any plate of it that isn't set aside. Someone who has eaten gets a second helping from the same menu, and isn't counted again. The menu in the answer, in their record and whose count rises are the same |
| Falling back | Given the headcount, a walk-in, or a guest with no need, who names no menu gets their usual one if it has a plate that isn't set aside, and otherwise the first that has. They're refused only if none has, and the refusal names their usual menu. Nobody else's first plate comes from a menu other than their own or the one that they named |
| Settling | A function can be settled just when it has ended, and all under its contract that ended by its start are settled. Plates go to the nearest open function with room, and one that may move is forfeited only if none has room |
| Revisions | A revision is accepted just when, for every menu in it, every passed deadline allows it, it covers the plates moved in, and the meal hasn't begun. Each menu then gets its own number. One revision never makes room for another, and nor does waiting |
| New times | Given good times, they're accepted just when the function hasn't started. It gets just those times, and nothing else about it changes but the deadlines that were still ahead. At that moment they give no more room to revise, though a function that's put off may keep its room for longer |
| Headcount | It covers each of the wedding's households once, and puts each awaited guest under their usual menu or in `unmet_needs` |
| Advice | Each recommended number is permitted. As far as that allows, it covers those who have eaten from the menu, and those who will once the advice is followed. No guest who could eat from any menu goes without while one that's being cooked could grow. No plate is advised that nobody would eat, unless the guarantee can't go lower |
| Stock | It has each menu's own counts, and the right warning just when it's low, short or sold out |
| Attendance | Settling records `listed`, `came` and `ran_out` as "Settling" describes them, from the guest list and the door's records at that moment. The `turnout` is rounded up, and is left out just when either count is 0 |
| Forecasts | The basis and the turnout are as in "How a forecast is made", and a turnout from history is never below 30. The menus are the advice for that share of each menu's guests who have no need, and all who need it. At 100 they're the recommendations. Each recommended number is permitted, and no permitted one would have a plate for more of those who need that menu |
| Bills | A menu's charge is its price for each plate guaranteed or served, less those moved in |
| Sign-up | Nobody is signed up unless the join code's check has passed during their request to join. With a code, it passes just for the same text, and with none it always does |
| Access | Looking up a caller in a wedding succeeds just for its staff, in a role that may take the action. Anyone who isn't on its staff gets the same refusal from that lookup, whether or not the wedding exists |

### Only checked at run time
- At each scan of a card and each settlement, the function's menus have different names.
- At each settlement, the contract's functions have the same menus in the same order.
- At each change of times, each guarantee has as many deadlines as its contract.

### Only tested
- Replies are right, including a bill's lines, totals and attendance, the statement, and which functions
  have a forecast. Random weddings are played against a model, with two contracts, meals that overlap or
  meet, whole-card scans, arrivals, departures, skips, outlooks and changes of times.
- Bad times and nulls get the right 400, and a reply has the right `next_deadline`.
- An outlook changes nothing else, and a wedding saved before forecasts keeps its bills and can be given
  new times.
- Each read asks for the right role. No reply tells another planner about a wedding's guests, or tells
  its coordinators and door staff a price. Timing isn't compared.
- Repeating an idempotency key gets the first reply just when its sender still has the role.
- A scan's guests get the answers that are proved for one guest alone. That none is refused a plate that
  they're owed, or a spare one that they could fall back to, is proved for the whole scan.
- A refusal says `sold_out` if its menu has no plate left, and otherwise `set_aside`.
- The door is given no more awaited guests than there are, so it holds back no plate needlessly.
- Any name that logs in to an account appoints it, and logging out ends only the token that's sent.
- Only a duplicate is refused as one, and only after the other refusals.
- Labels are the same band just as "The door" says.
- The join code is read from `JOIN_CODE` and compared with the `join-code` header, a bad value stops the
  server, and no reply or log shows it.
- Nobody is served before a function starts. Of two functions that start together, the one that was
  added first gets plates first.
- Races, crashes and retries lose nothing and count nobody twice.
