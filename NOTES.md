# Notes

## Open questions for the owner
SPEC.md is a short brief, so these were decided here.

1. **Does a later deadline give fresh room to revise?** No. Each deadline allows a percentage of the
   guarantee as it stood at that deadline, and goes on binding after the next one passes. A caterer
   who is told 100 plates with 10% to spare never has to cook for a guarantee of 111.
2. **What does a plate that's moved forward do?** It's a credit. It's paid for where it was first
   guaranteed, and fills a place in a later function's guarantee, where it isn't charged again. It
   doesn't raise that guarantee, since that could be a revision past its deadline.
3. **Can a moved plate move again?** No: "exactly once" is read that way. Moved plates are eaten
   first, and any that are left are forfeited.
4. **Does a second helping use up a plate?** No. It goes on the same plate, from the same menu, so
   it's allowed even when that menu has no plates to spare.
5. **Are set-aside plates ever released?** Not by the clock. Only when their guest has eaten, or a
   coordinator says that the guest isn't expected or no longer has that need.
6. **Who may sign up and plan a wedding?** Anyone who can reach the service. The quotas let one
   account fill the server's memory, and then every wedding's scans get 507. With 256 MB that takes
   ten seconds. So keep it on a private network, unless sign-up is to be closed or by invitation.
7. **May a function be added after its deadlines have passed?** Yes, until it ends, as a new promise.
   So a planner can get round a deadline by adding a second function at the same time, or by
   canceling a small one and adding it again larger. Refusing those would also refuse a late meal
   that the caterer has agreed to.
8. **Can a function's times be corrected after a deadline?** Only if it can still be canceled. One
   whose end was mistyped as years away can't be settled until then. The alternative is to let the
   planner end a function early.
9. **Should the door fall back when a preferred menu has no plate?** It doesn't. The guest is
   refused, and door staff scan them again with another menu. The advice allows for that.
10. **Are "A1", "a1" and "A1 " the same wristband?** No, so a band that's retyped is another guest,
    and is billed as one. Labels are taken to be scanned. If they're typed, case and spaces should
    be ignored.
11. **What if a need is recorded after its guest has eaten?** Their second helping is still from the
    first menu, and no plate is set aside for them. The alternative is a second plate, which would
    have to be billed without counting another guest.
12. **Should staff have to accept an appointment?** They don't, and they can't resign. So a stranger
    can add weddings to anyone's list, though that shows them nothing but the account's name and id.
13. **Should a deadline stay passed if the server's clock is set back?** It doesn't: it reopens,
    until a menu is served. Remembering the latest time would stop that, but a clock that once ran
    fast would then close deadlines for good.

## Rules that must always hold
1. A plate set aside for an expected guest with a dietary need never goes to a walk-in.
2. A second helping never counts as another guest.
3. Each guaranteed plate is eaten, forfeited or moved forward, exactly once. One that moves stays
   with its menu and contract, and goes where the bill says.
4. No revision goes further than its deadlines allow, even in several small steps.
5. The door never hands out more plates than the caterer cooks.
6. A settled function never changes, and no plate is paid for twice.
7. Only a wedding's own staff see or change it, and each does only their own job. Only its
   planner sees prices.

## Other rules
- Whoever creates a wedding is its only planner, for good.
- Accounts and weddings can't be deleted.
- A contract never changes. Prices are part of it, so a plate that moves keeps its value. Meals at
  different prices take different contracts, and plates don't move between those.
- A function keeps its contract and its times. To move one, cancel it and add it again. It then has
  a new id, so households that skipped it have to say so again. The old id stays in their `skips`.
- A wedding isn't held to five days or twelve functions.
- A revision at the very moment of a deadline is held to it. Percentages round down to whole plates.
- Any coordinator may change any household. All staff can read them, so that the door can find a
  guest who has left their card behind.
- A guest with a card who isn't expected at a function is served as a walk-in would be.
- If a menu has fewer plates than guests who need it, they get them in the order that they come.
- A scan can't be undone.
- A walk-in may take a plate that an expected guest with no dietary need would have had.
- Plates move only to functions that start once theirs has ended, the nearest first. Of two that
  start together, the one that was added first is the nearer.
- The advice never opens a menu just for guests who prefer it, or who don't fit another.
- The door stays open after a function's planned end, until it's settled.
