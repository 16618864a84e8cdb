// The plates guaranteed for one menu at one function. Only this module can change the counts.
import server/store
import ./contract { Contract, Deadline, max_plates, Menu, Percent, Plates, Price, Rupees }
import ./names { MenuName }

// A number of plates that may include the caterer's margin.
pub type Cooked = Int where 0 <= it <= 2 * max_plates

// A time from which revisions are limited. It's either one of the contract's deadlines, or the
// function's start, which allows no revision at all. Until `at`, `base` follows the guarantee. From
// then on it's fixed, so small revisions can't add up to a large one.
pub data Limit { at: Moment, percent: Percent, plates: Plates, base: Plates }

// How far a guarantee may move from the base, in either direction.
fn Limit.room(self) -> Plates { max(@base * @percent / 100, @plates) }

// The same in the contract's words, with no rounding.
spec fn Limit.allows(self, plates: Int) -> Bool {
  (plates - @base).abs() * 100 <= @base * @percent or (plates - @base).abs() <= @plates
}

// What became of the guaranteed plates.
pub data Settlement { eaten: Plates, forfeited: Plates, moved_out: Plates }

pub type Guarantee {
  pub readonly menu: MenuName,
  pub readonly price: Price,
  pub readonly margin_percent: Percent,
  pub readonly move_percent: Percent,
  pub readonly plates: Plates,
  pub readonly moved_in: Plates = 0,  // how many of `plates` were paid for at an earlier function

  // One for each of the contract's deadlines, in its order, and then one for the start. Only its
  // place tells the start from a deadline of 0 hours, and it can't have a field of its own because
  // saved guarantees have it here. New times hold some limits and move others, so their times may
  // be out of order.
  pub readonly limits: List<Limit>,

  pub readonly served: Cooked = 0,  // first plates, so one for each person
  pub readonly second_helpings: Size = 0,
  pub readonly settlement: Settlement? = none,
}
  // A plate that was moved here can't be revised away.
  claim @moved_in <= @plates

  // Each guaranteed plate is eaten, forfeited or moved forward, exactly once. No more move than the
  // contract allows, and none that has moved before.
  claim if @settlement is some(settled) {
    settled.eaten + settled.forfeited + settled.moved_out == @plates
      and settled.eaten == min(@served, @plates)
      and settled.moved_out * 100 <= @plates * @move_percent
      and @moved_in <= settled.eaten + settled.forfeited
  }

  // No more plates are handed out than are cooked.
  claim @served * 100 <= @plates * (100 + @margin_percent)

  // However often it's revised, a guarantee stays within every deadline's limit.
  claim every limit in @limits {
    (@plates - limit.base).abs() * 100 <= limit.base * limit.percent
      or (@plates - limit.base).abs() <= limit.plates
  }

pub Guarantee is store.Row

fn limit_for_deadline(deadline: Deadline, starts: Moment, base: Plates) -> Limit {
  Deadline { hours_before, percent, plates } = deadline
  Limit { at: starts - 1h * hours_before, percent, plates, base }
}

// Whatever the contract says, nothing is revised once the function starts.
fn limit_for_start(starts: Moment, base: Plates) -> Limit {
  Limit { at: starts, percent: 0, plates: 0, base }
}

pub fn Guarantee.new(contract: Contract, menu: Menu, starts: Moment, plates: Plates) -> Guarantee {
  claim result.plates == plates and result.limits.size == contract.deadlines.size + 1
  claim every deadline in contract.deadlines {
    result.limits.has(Limit {
      at: starts - 1h * deadline.hours_before,
      percent: deadline.percent,
      plates: deadline.plates,
      base: plates,
    })
  }

  claim result.limits.has(Limit { at: starts, percent: 0, plates: 0, base: plates })

  var limits = contract.deadlines.map(deadline => limit_for_deadline(deadline, starts, plates))
  limits.push(limit_for_start(starts, plates))
  Guarantee {
    menu: menu.name,
    price: menu.price,
    margin_percent: contract.margin_percent,
    move_percent: contract.move_percent,
    plates,
    limits,
  }
}

// What the caterer cooks for a guarantee of `plates`. A part of a plate feeds nobody, so the margin
// is rounded down.
pub fn Guarantee.cooked_for(self, plates: Plates) -> Cooked {
  claim result * 100 <= plates * (100 + @margin_percent) < (result + 1) * 100

  plates + plates * @margin_percent / 100
}

pub fn Guarantee.cooked(self) -> Cooked { @cooked_for(@plates) }

// ## Revising

// The deadlines have all passed by now, unless the clock has been set back.
fn Guarantee.is_final(self) -> Bool { @served > 0 or @is_settled() }

pub spec fn Guarantee.permits(self, plates: Int, now: Moment) -> Bool {
  (plates == @plates or (@served == 0 and @settlement is none))
    and plates >= @moved_in
    and every limit in @limits { now < limit.at or limit.allows(plates) }
}

pub data Range { lowest: Plates, highest: Plates }

pub fn Range.has(self, plates: Int) -> Bool { @lowest <= plates <= @highest }

// What the guarantee may be revised to.
pub fn Guarantee.range(self, now: Moment) -> Range {
  claim every wanted: Plates { result.has(wanted) == @permits(wanted, now) }
  claim result.has(@plates)

  if @is_final() { return Range { lowest: @plates, highest: @plates } }
  var lowest: Plates = @moved_in, highest: Plates = max_plates
  for limit in @limits {
    if now < limit.at { continue }
    lowest = max(lowest, limit.base - limit.room())
    highest = min(highest, limit.base + limit.room())
  }

  Range { lowest, highest }
}

// Waiting never gives the planner more room.
pub proof fn room_only_shrinks(
  guarantee: Guarantee,
  plates: Plates,
  earlier: Moment,
  later: Moment,
) {
  require earlier <= later
  claim if guarantee.range(later).has(plates) { guarantee.range(earlier).has(plates) }
}

// Whether this is `was` revised to `plates`. The deadlines that have passed keep their bases.
pub spec fn Guarantee.is_revision_of(self, was: Guarantee, plates: Plates, now: Moment) -> Bool {
  @plates == plates
    and identical(self, Guarantee { ..was, plates: @plates, limits: @limits })
    and @limits.size == was.limits.size
    and every i, limit in was.limits {
      @limits[i] == if now < limit.at { Limit { ..limit, base: plates } } else { limit }
    }
}

pub data OutOfRange { menu: MenuName, range: Range }

pub fn Guarantee.revise(edit self, plates: Plates, now: Moment) {
  claim succeeds == (old self).permits(plates, now)
  claim if fails { identical(self, old self) }
  claim if succeeds {
    identical(self, Guarantee { ..old self, plates, limits: @limits })
  }

  claim @limits.size == (old @limits).size
  claim every i, limit in old @limits {
    @limits[i] == if now < limit.at and succeeds { Limit { ..limit, base: plates } } else { limit }
  }

  // One revision never makes room for another.
  claim every wanted: Plates { @permits(wanted, now) == (old self).permits(wanted, now) }

  range = @range(now)
  if not range.has(plates) { fail OutOfRange { menu: @menu, range } }
  @plates = plates
  for edit limit in @limits {
    if now < limit.at { limit.base = plates }
  }
}

// The permitted guarantee that's nearest to the number of guests. That leaves the caterer's margin
// for walk-ins.
pub fn Guarantee.recommend(self, guests: Int, now: Moment) -> Plates {
  claim @permits(result, now)
  claim every other: Plates {
    if @permits(other, now) { (result - guests).abs() <= (other - guests).abs() }
  }

  range = @range(now)
  guests.clamp(range.lowest, range.highest)
}

// ## New times

// Whether this is `was`, but that each limit that was still ahead counts back from `starts`, and
// holds the guarantee as it stands. A deadline that was within a week is no later than it was.
pub spec fn Guarantee.is_rescheduling_of(
  self,
  was: Guarantee,
  contract: Contract,
  starts: Moment,
  now: Moment,
) -> Bool {
  identical(self, Guarantee { ..was, limits: @limits })
    and @limits.size == was.limits.size
    and every i, limit in @limits {
      if now >= was.limits[i].at {
        limit == was.limits[i]
      } else if contract.deadlines.get(i) is some(deadline) {
        (had, counted_back) = (was.limits[i].at, starts - 1h * deadline.hours_before)
        limit == Limit {
          at: if had <= now + 168h and had < counted_back { had } else { counted_back },
          percent: deadline.percent,
          plates: deadline.plates,
          base: @plates,
        }
      } else {
        limit == Limit { at: starts, percent: 0, plates: 0, base: @plates }
      }
    }
}

// It takes more notice than this to put a deadline off.
const notice = 168h

// Counts the deadlines that are still ahead back from a new start. One that has passed stays as it
// is, and one that's near never moves later, or a planner could put the function off, revise it
// freely and bring it back.
pub fn Guarantee.reschedule(edit self, contract: Contract, starts: Moment, now: Moment) {
  require @limits.size == contract.deadlines.size + 1
  claim @is_rescheduling_of(old self, contract, starts, now)

  // New times never make room for a revision.
  claim every wanted: Plates {
    if @permits(wanted, now) { (old self).permits(wanted, now) }
  }

  for i, deadline in contract.deadlines {
    edit limit = @limits[i]
    if now >= limit.at { continue }
    var counted_back = limit_for_deadline(deadline, starts, @plates)
    if limit.at <= now + notice { counted_back.at = min(counted_back.at, limit.at) }
    limit = counted_back
  }

  // The start isn't a deadline, so it follows the new times however near it is.
  edit start = @limits[@limits.size - 1]
  if now < start.at { start = limit_for_start(starts, @plates) }
}

// ## Serving

pub fn Guarantee.left(self) -> Cooked {
  claim (result + @served) * 100 <= @plates * (100 + @margin_percent) < (result + @served + 1) * 100

  @cooked() - @served
}

// How many of these guests it has no plate left for.
pub spec fn Guarantee.short_of(self, guests: Int) -> Int { max(guests - @left(), 0) }

// Whether this is `was`, with no change but that more meals may have been counted.
pub spec fn Guarantee.is_serving_of(self, was: Guarantee) -> Bool {
  @served >= was.served
    and @second_helpings >= was.second_helpings
    and identical(self, Guarantee { ..was, served: @served, second_helpings: @second_helpings })
}

// Hands out a plate, unless that would leave fewer than `held` for others. Returns whether it did.
pub fn Guarantee.serve(edit self, held: Int) -> Bool {
  require held >= 0, not @is_settled()
  claim result == ((old self).left() > held)
  claim identical(self, Guarantee { ..old self, served: @served })
  claim @served == old @served + if result { 1 } else { 0 }

  if @left() <= held { return false }
  @served += 1
  true
}

pub fn Guarantee.count_second_helping(edit self) { @second_helpings += 1 }

// ## Settling

pub fn Guarantee.is_settled(self) -> Bool { @settlement is not none }

// How many more plates could be moved into this guarantee.
fn Guarantee.vacancies(self) -> Plates {
  if @is_settled() { 0 } else { @plates - @moved_in }
}

// The uneaten plates that the contract lets move. Those that were moved here are eaten first, and
// don't move again.
fn Guarantee.movable(self) -> Plates {
  min(max(@plates - max(@served, @moved_in), 0), @plates * @move_percent / 100)
}

pub spec fn Guarantee.is_settlement_of(self, was: Guarantee) -> Bool {
  @settlement is not none and identical(self, Guarantee { ..was, settlement: @settlement })
}

// Whether this is `was`, with no change but that some plates may have moved in.
pub spec fn Guarantee.is_credit_to(self, was: Guarantee) -> Bool {
  @moved_in >= was.moved_in and identical(self, Guarantee { ..was, moved_in: @moved_in })
}

pub spec fn Guarantee.is_full(self) -> Bool { @is_settled() or @moved_in == @plates }

// Whether it forfeited only plates that the contract wouldn't let move.
pub spec fn Guarantee.moved_all_it_may(self) -> Bool {
  @settlement is some(settled)
    and ((settled.moved_out + 1) * 100 > @plates * @move_percent
      or settled.forfeited <= max(@moved_in - settled.eaten, 0))
}

pub fn Guarantee.moved_out(self) -> Plates { @settlement?.moved_out else 0 }

// Settles this guarantee, and moves what it can into the `later` ones, filling the first one first.
pub fn Guarantee.settle(edit self, edit later: List<Guarantee>) {
  require not @is_settled()
  claim identical(self, Guarantee { ..old self, settlement: @settlement })

  // Every plate that leaves arrives, and nothing else about the later guarantees changes.
  claim @settlement is some(settled)
    and later.sum(it => Int(it.moved_in))
      == (old later).sum(it => Int(it.moved_in)) + settled.moved_out
  claim later.size == (old later).size
  claim every at, was in old later {
    identical(later[at], Guarantee { ..was, moved_in: later[at].moved_in })
      and later[at].moved_in >= was.moved_in
  }

  // A plate is forfeited only if the contract won't let it move, or there's nowhere for it to go.
  claim @moved_all_it_may() or every next in later { next.is_full() }

  // No plate passes a guarantee that has room for it.
  claim every at, was in old later {
    if later[at].moved_in > was.moved_in {
      every nearer in 0..at { later[nearer].is_full() }
    }
  }

  movable = @movable()
  var moved_out: Plates = 0
  for edit next in later {
    moving = min(movable - moved_out, next.vacancies())
    next.moved_in += moving
    moved_out += moving
  }

  eaten = min(@served, @plates)
  @settlement = Settlement { eaten, forfeited: @plates - eaten - moved_out, moved_out }
}

// The plates that were served from the caterer's margin.
pub fn Guarantee.extra(self) -> Plates { max(@served - @plates, 0) }

// A guaranteed plate is paid for where it was first promised, and an extra one where it's eaten.
pub fn Guarantee.amount_due(self) -> Rupees {
  claim result.units == @price.units * (max(@plates, @served) - @moved_in)

  @price * (@plates - @moved_in + @extra())
}
