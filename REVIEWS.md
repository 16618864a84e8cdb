# Reviews

## 2027-01-07, after new times were added (10cbbd7)
**No bug found.** All of this was tried on the built server:
- 200 random weddings, about 50,000 steps, against a model written for this review. They had new
  times around deadlines and starts, revisions, cancellations, scans, walk-ins and settlements. Every
  range, next deadline, outcome, move, bill and attendance agreed, and a kill changed nothing stored.
- Odd times (offsets, leap seconds, the years 0 and 9999, exactly 24 hours), prices, bands and page
  cursors. Strangers, wrong roles, wrong join codes, and repeated or reused idempotency keys.
- New times racing a walk-in at the start, 120 times. Just one of them won each time.
- 90,000 guests and 50 functions, with every card scanned twice by doors working at once. Each guest
  was counted once, a scan took 13 ms, and the forecasts took 0.5 s.
- A kill while four doors were busy lost no scan that had been answered. A second server on the same
  data doesn't start, and nor does one whose data file is missing, emptied or garbled. A file that's
  cut short is refused too, except after a crash: then the server goes on from what's left, and logs it.

Setting the server's clock back wasn't tried.

### For the owner to decide
Each of these follows the ticket, README.md or NOTES.md, but could hurt someone. The worst is first.

1. **A planner can avoid a deadline by putting the function off just before it.** The contract allows
   10% from 24 hours before. Two functions have 100 plates and the same times. Two seconds before the
   deadline, one is put off by a month. After the deadline it's revised to 10, and then brought back,
   and both are accepted. The other gets `out_of_range`, with 90 to 110. Canceling works the same way.
   So the caterer is guaranteed 10 plates where they could have counted on 90, and no reply shows that
   the function was ever moved. The ticket allows each step, but together they defeat rule 4. Should
   a function that's brought back be held to the guarantee that it had at that deadline?
2. **A deadline that has passed stays passed,** though the ticket says that deadlines count back from
   the new start. This is the open question in NOTES.md. It doesn't stop 1, and it costs an honest
   planner:
   - A dinner of 500, a month away, is moved to an hour away by mistake and straight back. It's then
     held to 450 to 550 for good, and can't be canceled.
   - A dinner with no jain plates is put off by three days, to when five guests who need jain are
     staying. Jain stays at `highest` 0, with a `shortfall` of 5.
3. **A meal that's running late can't be put off once its planned start has passed,** even if it has
   served nobody, as the ticket asks. Its door stays open, but a guest who arrives after the planned
   end isn't expected. A walk-in got the only jain plate, and such a guest, who needed it, `sold_out`.
4. **A wrong scan can't be undone.** A scan of a whole card uses a plate for everyone on it, whether or
   not they're there. And if a guest who needs jain is scanned with the menu veg by mistake, asking for
   jain then gets `second_helping` veg, while jain plates are left.
5. **One guest's need can move everyone else to that menu.** A contract lists jain before veg, and a
   function has 30 veg plates and no jain. With 30 guests who eat anything and one who needs jain, the
   advice is 31 jain and no veg, since the first menu that's cooked is everyone's usual one.

## 2027-01-07, a second look, where the first didn't (d159c08)
### One bug: an account that's named by an email address can't be put on the staff
- **Input.** `POST /join` with the name `ravi@example.com` gets 200, and so does logging in with it.
  A planner then sends `POST /weddings/:wedding/staff` with `{"name":"ravi@example.com","role":"door"}`.
- **The right answer** is 200, after which Ravi can work the door. README.md says that this route
  takes an account's name, and rules out no such name. If it isn't allowed, sign-up should refuse it.
- **The program** replies 400, `name: isn't an account's name`, though joining again with that name
  gets 409 `taken`. Ravi gets 404 at the door. It's the same for the role `coordinator`, with or without
  a join code, and after a restart. No route mends the account, so he needs another, and nothing says
  why. `ravi@door` and `door@gate 1` fail too. `@ravi` and `ravi.sharma` work.

### What else was tried
All on the built server, but for the clock, which was moved in scenario tests that aren't committed.
- The advice and forecasts for 600 random guest lists and contracts. Every `expected` and unmet need
  agreed with a separate count, every recommendation was accepted, and following the advice didn't
  change it. Each guest then came to the door, and none was refused unless it had shown a shortfall.
- Account names in several scripts, logging out across a kill, and 60 sign-ups at once. Malformed
  diets, repeated JSON fields, bands with control characters, and another wedding's ids and cards.
- Two settlements racing each other, a cancellation, a revision, a scan and three changes to one
  household, 150 times. No plate or change was lost.
- 100,000 walk-ins, with four kills and retries by idempotency key. Each was counted once, and then
  the library's daily limit on keys gave 429. With 90,000 guests, and 32 callers scanning and reading
  stock and forecasts at once, no request failed, and no scan took over 0.8 s.
- A data file that can't grow, and data that's removed or replaced while in use. Writes were refused,
  and none was answered and then dropped. A data folder behind a link works, and still has one server.
- Data from the first build (fe627f8), with year-long functions and bands in capitals. README.md's
  example. The clock set back around a deadline, a meal, a settlement and a restart.

### For the owner to decide
These are beside the five above. Each was seen, and the worst is first.

6. **A guest who prefers veg, but has no need recorded, can be given meat.** The menus are veg
   and nonveg, with 1 and 5 plates. A walk-in takes the veg plate, and the expected guest who prefers
   veg is `served` nonveg, which can't be undone. That's the fallback that the ticket asked for.
   Should a contract be able to say that nobody falls back to a menu?
7. **One lunch that was hardly scanned wrecks the next forecast.** 300 guests are listed, and the door
   records one walk-in. The next lunch has the estimate 90, but is forecast as `history` 6, with 18
   plates and no shortfall. A settled function's kind can't be cleared, only the later one's.
8. **Settling late lowers the forecast if the guest list has grown.** 16 of 20 came to a lunch. Another
   20 are then added, with a stay that covers it. The next lunch gets 34 plates if the first was
   settled before that, and 18 if it was settled after.
9. **A function that's added twice inside a deadline is billed twice.** With no idempotency key, a
   dinner of 500 at 1,000 rupees was sent twice. The copy can't be canceled or cut below 450, and left
   as it was, it was billed for 500,000.
10. **A function that has been given moved plates can't be canceled,** even before its first deadline.
    One that's nine days away keeps 20 plates that nobody will eat, though the next meal has room.
11. **A token can stop working without a logout,** though README.md says that it lasts until one. These
    are the library's defaults: it ends after 30 days, and a 21st login ends the account's idlest
    one, as when ushers share an account. Logging in again mends it. No route changes or resets a
    password, so a planner who forgets theirs can never settle that wedding.
12. **Setting the clock back during a meal reopens the menus that haven't been served.** After one veg
    plate and a step back to before the start, jain was revised from 2 to 0, and the guest who needed
    it later got `sold_out`. NOTES.md allows that, but README.md's "until a plate has been served" is
    true only of each menu. Also, after a step back of 30 s across a deadline, the advice offered a
    revision that got 409 `out_of_range`.
