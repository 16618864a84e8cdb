# Notes

## Open questions for the owner
None.

## Rules that must always hold
1. No revision goes further than its deadlines allow, even in several small steps. Once a deadline has
   passed or is within a week, no changes of times, in any number of steps, make it fall later.
2. A function's times never change once it has started, and changing them never changes its plates.
3. No function is added while its wedding has one with the same name, contract, start and end.
4. A forecast's recommended plates are a revision that's permitted at that moment. However low the
   turnout, they have a plate for every expected guest who needs one of its menus, as far as the
   deadlines allow. At a turnout of 100 they're the same as the recommendations.
5. A plate set aside for an expected guest with a dietary need never goes to a walk-in, or to a guest
   who falls back from another menu.
6. Neither a second helping nor falling back to another menu ever counts anyone twice.
7. The door never hands out more plates than the caterer cooks.
8. A guest with a need never gets their first plate from another menu while their own has one that
   they may have.
9. Someone who has no dietary need, and names no menu, is never refused while any menu has a plate
   that isn't set aside.
10. Each guaranteed plate is eaten, forfeited or moved forward, exactly once, and none is paid for
    twice. One that moves stays with its menu and contract, and goes where the bill says.
11. A settled function never changes, and nor does its bill or its attendance.
12. Only a wedding's own staff see or change it, and each does only their own job. Only its
    planner sees prices.
13. Every account that can log in can be put on the staff of another's wedding, within its limit on
    staff, by any name that logs in to it.
14. While a join code is set, no account is made without it. The code is never in a reply or a log.

## Other rules
### Accounts and staff
- Whoever creates a wedding is its only planner, for good.
- Accounts and weddings can't be deleted. An account can't be disabled, and has no quota on all that it
  stores.
- A `join-code` header that's sent twice, or isn't text, is a wrong code. Wrong codes aren't counted
  or slowed down. If no code is set, the header is ignored.
- Staff don't have to accept an appointment, and can't resign. So any account can add weddings to
  another's list, though that shows it nothing but the other's name and id.

### Planning
- A wedding isn't held to five days.
- Prices are part of a contract, so a plate that moves keeps its value. Meals at different prices take
  different contracts.
- To change a function's contract, cancel it and add it again. It then has a new id, so households that
  skipped it have to say so again. The old id stays in their `skips`.
- A function may be added after its deadlines have passed, until it ends, as a new promise. That
  holds even if it's beside another at the same time, or takes the place of one that was canceled.
- A duplicate goes by the times that a function has now, so once it's moved, its first request would
  add another.
- A later deadline gives no fresh room to revise. Each goes on binding after the next one passes.
- A revision at the very moment of a deadline is held to it. Percentages round down to whole plates.
- The advice never opens a menu just for guests who prefer it, or who don't fit another.
- A contract's deadline of 0 hours before is a deadline like any other, and isn't the start. So
  within a week, it stays where it is when its function is put off.
- If both of a function's new times are bad, the refusal names `starts`. Bad times get 400 even if
  the function doesn't exist.
- All staff see a function's `kind` and `estimate`. In a request, a null for either is the same as
  leaving it out.

### Guests
- Any coordinator may change any household.
- In a `PATCH`, a null gets 400 with its field.

### The door
- If a menu has fewer plates than guests who need it, they get them in the order that they come.
- Set-aside plates aren't released by the clock, but only when their guest has eaten, or a
  coordinator says that the guest isn't expected or no longer has that need.
- A walk-in, or a guest who falls back, may take a plate that an expected guest with no dietary need
  would have had.
- A second helping uses up no plate, so it's allowed even when its menu has none to spare.
- If a need is recorded after its guest has eaten, no plate is set aside for them.
- Only U+0020 counts as a space at the end of a band's label, so a tab makes another band.
- A band that an earlier build saved with capitals or end spaces is known only by that exact label.
  Typed another way, it's a new band.

### Settling
- A plate that's moved forward fills a place in a later function's guarantee, and doesn't raise it.
- Moved plates are eaten first, and any that are left are forfeited.
- An attendance's `turnout` has no upper limit, though a forecast's has.
- A function that ran out, but has no turnout, is no history for another.

### If the server's clock is set back
- A deadline that reopens keeps the time at which it passed, even if its function was brought forward
  afterward.
- A function that has served anyone, or is settled, still counts as started, so it has no forecast and
  keeps its times. Any other goes by the clock.
