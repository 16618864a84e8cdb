# Wedding Plate Guarantees

An HTTP service that counts the meals at a wedding against the plates guaranteed to its caterers. It
recommends the revisions that are still permitted, holds plates for guests with dietary needs, warns
when a menu is running out, and settles each function. NOTES.md has the decisions that were made
where the brief is silent.

## Running it

    stet build
    tmp/main

It listens on 127.0.0.1:8080 and keeps its data in data/. `HOST`, `PORT` and `DATA` change those, and
`HOSTS` lists the names that it answers to. This serves a small lunch, with curl and GNU date:

```sh
api() { curl -s "127.0.0.1:8080$1" -H "Authorization: Bearer $token" ${2:+--json "$2"}; echo; }
field() { sed "s/.*\"$1\":\"\([^\"]*\)\".*/\1/"; }
at() { date -u -d "$1" +%FT%TZ; }

token=$(curl -s 127.0.0.1:8080/join --json '{"name":"meera","password":"a long password"}' | field token)
wedding=/weddings/$(api /weddings '{"name":"Asha and Dev"}' | field id)
contract=$(api $wedding/contracts '{"caterer":"Kanha","margin_percent":10,"move_percent":20,
  "menus":[{"name":"veg","price":1000},{"name":"jain","price":1200}],
  "deadlines":[{"hours_before":72,"percent":10,"plates":2},{"hours_before":24,"percent":5}]}' | field id)
lunch=$wedding/functions/$(api $wedding/functions '{"name":"Haldi lunch","contract":"'$contract'",
  "starts":"'$(at now)'","ends":"'$(at '5 seconds')'","plates":{"veg":10,"jain":1}}' | field id)
card=$(api $wedding/households '{"name":"Sharma","arrives":"'$(at yesterday)'","leaves":"'$(at '5 days')'",
  "guests":[{"name":"Ravi"},{"name":"Dadi","diet":{"needs":"jain"}}]}' | field card)

api $lunch/walk-ins '{"band":"1","menu":"jain"}'   # set_aside: that plate is Dadi's
api $lunch/scans '{"card":"'$card'"}'              # both are served, and jain is sold out
api $lunch/scans '{"card":"'$card'","guests":[1]}' # second_helping
sleep 5; api $lunch/settlement '{}'                # 9 veg plates are forfeited, and 11200.00 is due
```

## The API
Bodies are JSON, times are RFC 3339 with any offset, and prices are rupees for a plate. `POST /join`
and `POST /login` take a `name` and `password`, and return a `token` to send as a bearer token until
`POST /logout`. A write that repeats an `idempotency-key` header gets the first reply. A refusal has
an `error` code, a `message` and often a `field`. `GET /healthz` says that the service is up.

`POST /weddings` takes a `name`, and makes you its planner. `GET /weddings` lists those that you work
at. The other paths begin with `/weddings/:wedding`. The planner may use them all.

| Route | Also for | Takes, or does |
|-|-|-|
| `POST /staff` | | An account's `name`, and a `role` of `coordinator` or `door` |
| `GET /staff`, `DELETE /staff/:id` | | Lists staff, or dismisses one |
| `POST /contracts` | | `caterer`, `menus`, `margin_percent`, `deadlines`, `move_percent`? |
| `GET /contracts` | | Lists them |
| `POST /functions` | | `name`, `contract`, `starts`, `ends`, `plates` by menu |
| `GET /functions` | all staff | Lists them in order, with their guarantees |
| `GET /functions/:id/recommendations` | | Each menu's expected guests, permitted range, recommended guarantee and any shortfall |
| `POST /functions/:id/revisions` | | New `plates` by menu. All are accepted, or none |
| `DELETE /functions/:id` | | Cancels it, if every menu could still be revised to 0 |
| `POST /households` | coordinators | `name`, `arrives`, `leaves`, `guests`, `skips`?. Returns the `card` |
| `PATCH /households/:card` | coordinators | Any of `name`, `arrives`, `leaves`, `skips` |
| `POST /households/:card/guests` | coordinators | `name`, `diet`? |
| `PATCH /households/:card/guests/:number` | coordinators | Any of `name`, `diet`, `is_coming` |
| `GET /households`, `GET /households/:card` | all staff | Lists them, or shows one |
| `POST /functions/:id/scans` | door | `card`, `guests`? by number, and with those a `menu`? |
| `POST /functions/:id/walk-ins` | door | `band`, the exact label on their wristband, and `menu`? |
| `GET /functions/:id/stock` | all staff | Each menu's plates left, set aside and awaited, and its warning |
| `POST /functions/:id/settlement` | | Settles it once it has ended, after its contract's earlier functions |
| `GET /statement` | | Every bill so far, and their total |

A `?` marks a field that may be left out. Weddings and households are listed in pages: pass a reply's
`next` as `?from=`, with a `limit` of up to 200.

- **Deadlines.** From `hours_before` a function, a guarantee may move up or down by `percent` of what
  it was then, or by `plates` if that's more. Before the first deadline any revision is allowed, and
  once the function starts none is.
- **Diets** are `"anything"`, `{"prefers":"veg"}` or `{"needs":"jain"}`. Only a need has a plate set
  aside. Other guests get the contract's first menu that's being cooked, if theirs isn't. A need that
  the contract has no menu for is reported in `unmet_needs`.
- **A guest is expected** if they're coming, their stay overlaps the function, and its id isn't in
  their household's `skips`.
- **At the door,** a scan without `guests` is for everyone on the card who is coming. Each person's
  `outcome` is `served`, `second_helping`, or one of the refusals `set_aside`, `sold_out` and
  `no_menu`. The reply's `warnings` are the menus that are `low` (a tenth or less is left), `short`
  (more guests are awaited than plates are left) or `sold_out`.
- **A bill** is for the guarantee, plus any `extra` plates eaten from the margin, less those that were
  `moved_in` and so paid for earlier. Up to `move_percent` of a guarantee moves forward if it isn't
  eaten, to the same menu at later functions under the same contract.

A planner may have 1,000 weddings, each with 500 staff, 50 contracts, 50 functions, and 3,000
households of 30 guests. A contract may have 12 menus and 12 deadlines, and a guarantee may be for
100,000 plates. A scan recounts the guests, which took about 2 ms for 2,000 and 15 ms for 90,000.

## How sure each rule is
The proofs are about the functions that decide these things. That the routes give them the right rows
and time, and report their answers, is tested, partly by playing random weddings against a model.

| Rule | Proved | Checked on every write |
|-|-|-|
| Set-aside plates | Only an expected guest who needs a menu can take one of its set-aside plates, and a scan that names no menu gets them one if any is left. The count of those guests covers each household once | |
| Second helpings | Someone who has eaten gets a second helping, and isn't counted again | The plates counted equal the people recorded, and no record is lost |
| Plates add up | A settled guarantee is exactly its eaten, forfeited and moved plates. No more move than the contract allows, none moves twice, and later guarantees receive as many as leave | As many are saved arriving as leaving |
| Revisions | A revision is accepted just when every passed deadline allows it, it covers the plates moved in, and the meal hasn't begun. One revision never makes room for another, and nor does waiting. The recommendation is the permitted number nearest to the headcount | A revision is in range |
| Cooked plates | No more are served than the guarantee and its margin | |
| Bills | A menu's charge is its price for each plate guaranteed or served, less those moved in | A settled function never changes |
| Access | Looking up a caller in a wedding succeeds only for its staff, in a role that's listed for the action | The caller's role may change those rows |

These are only tested: which role may do what, and that each route asks; which later functions
receive plates, and the order of settling; each menu's headcount for recommendations and warnings;
the statement's total; and that races, crashes and retries lose nothing and count nobody twice.
