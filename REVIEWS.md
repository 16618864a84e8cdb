# Reviews

## 2027-01-07, after new times were added (10cbbd7)
**No bug found.** All of this was tried on the built server:
- 200 random weddings, about 50,000 steps, against a model written for this review. They had new
  times around deadlines and starts, revisions, cancellations, scans, walk-ins and settlements. Every
  range, next deadline, outcome, move, bill and attendance agreed, and a kill changed nothing stored.
- Odd times (offsets, leap seconds, the years 0 and 9999, exactly 24 hours), prices, bands and page
  cursors. Strangers, wrong roles, wrong join codes, and repeated or reused idempotency keys.
- New times racing a walk-in at the start, 120 times. Just one of them won each time.
- 90,000 guests and 50 functions, with every card scanned twice by doors working at once. Each guest
  was counted once, a scan took 13 ms, and the forecasts took 0.5 s.
- A kill while four doors were busy lost no scan that had been answered. A second server on the same
  data doesn't start, and nor does one whose data file is missing, emptied or garbled. A file that's
  cut short is refused too, except after a crash: then the server goes on from what's left, and logs it.

Setting the server's clock back wasn't tried.

### For the owner to decide
Each of these follows the ticket, README.md or NOTES.md, but could hurt someone. The worst is first.

1. **A planner can avoid a deadline by putting the function off just before it.** The contract allows
   10% from 24 hours before. Two functions have 100 plates and the same times. Two seconds before the
   deadline, one is put off by a month. After the deadline it's revised to 10, and then brought back,
   and both are accepted. The other gets `out_of_range`, with 90 to 110. Canceling works the same way.
   So the caterer is guaranteed 10 plates where they could have counted on 90, and no reply shows that
   the function was ever moved. The ticket allows each step, but together they defeat rule 4. Should
   a function that's brought back be held to the guarantee that it had at that deadline?
2. **A deadline that has passed stays passed,** though the ticket says that deadlines count back from
   the new start. This is the open question in NOTES.md. It doesn't stop 1, and it costs an honest
   planner:
   - A dinner of 500, a month away, is moved to an hour away by mistake and straight back. It's then
     held to 450 to 550 for good, and can't be canceled.
   - A dinner with no jain plates is put off by three days, to when five guests who need jain are
     staying. Jain stays at `highest` 0, with a `shortfall` of 5.
3. **A meal that's running late can't be put off once its planned start has passed,** even if it has
   served nobody, as the ticket asks. Its door stays open, but a guest who arrives after the planned
   end isn't expected. A walk-in got the only jain plate, and such a guest, who needed it, `sold_out`.
4. **A wrong scan can't be undone.** A scan of a whole card uses a plate for everyone on it, whether or
   not they're there. And if a guest who needs jain is scanned with the menu veg by mistake, asking for
   jain then gets `second_helping` veg, while jain plates are left.
5. **One guest's need can move everyone else to that menu.** A contract lists jain before veg, and a
   function has 30 veg plates and no jain. With 30 guests who eat anything and one who needs jain, the
   advice is 31 jain and no veg, since the first menu that's cooked is everyone's usual one.
