// Chooses among the candidates for all of one customer's payments together, so as to explain the
// most money, and finds the payments that an equally good choice would treat differently. It's a
// depth-first search that skips any branch that can't catch up with the best.
//
// The payments come oldest first, and each takes the oldest documents left in a pool. That loses
// nothing, since a later payment may have any document in the pool that an earlier one may.
import ./account { Candidate, Pool }

// `fallback` is the position of a candidate to try if the steps run out. There has to be room for
// all the payments' fallbacks together.
pub data Contender { cents: Int, candidates: List<Candidate>, fallback: Size? }

// `alternative` is what the payment settles in some other plan that explains as much money. Either
// list is empty if its plan leaves the payment without a match.
pub data Explanation { documents: List<Size>, alternative: List<Size>? }

// `is_complete` is false if the steps ran out, so that there may be a better choice or more ties.
pub data Choice { explanations: List<Explanation>, is_complete: Bool }

pub fn choose(pools: [Pool], payments: [Contender], steps: Int) -> Choice {
  var search = Search { pools, payments, steps_left: steps, taken: List.filled(pools.size, 0) }
  search.visit(0)
  if not search.is_complete {
    search.try_fallbacks()
    search.try_single_changes()
  }

  Choice { explanations: search.best.explanations, is_complete: search.is_complete }
}

// For each payment, the position of the candidate that it takes, if any.
type Picks = List<Size?>

type Plan { cents: Int, picks: Picks, explanations: List<Explanation> }

type Search {
  pools: [Pool],
  payments: [Contender],
  steps_left: Int,
  is_complete: Bool = true,
  picks: Picks = [],  // For the payments that this branch has got to.
  taken: List<Int>,   // How many documents those picks take from each pool.
  best: Plan = Plan { cents: -1, picks: [], explanations: [] },
}

// Tries the choices for the next payment. `cents` is what the picks so far explain. Every payment
// gets its first choice even when the steps have run out, so there's always a whole plan.
fn Search.visit(edit self, cents: Int) {
  if @steps_left > 0 and not @is_promising(cents) { return }
  payment = @payments.get(@picks.size) else return @consider(cents)

  for pick, candidate in payment.candidates {
    if not @fits(candidate) { continue }

    for demand in candidate { @taken[demand.pool] += demand.count }
    @visit_with(pick, cents + payment.cents)
    for demand in candidate { @taken[demand.pool] -= demand.count }

    if @steps_left <= 0 {
      @is_complete = false
      return
    }
  }

  @visit_with(none, cents)
}

fn Search.visit_with(edit self, pick: Size?, cents: Int) {
  @picks.push(pick)
  @visit(cents)
  _ = @picks.pop()
}

fn Search.fits(edit self, candidate: Candidate) -> Bool {
  for demand in candidate {
    @steps_left -= 1
    if @taken[demand.pool] + demand.count > demand.limit { return false }
  }

  true
}

// Returns the first of a payment's candidates, at or after `from`, that the picks leave room for.
fn Search.next_fit(edit self, payment: Contender, from: Size) -> Size? {
  @steps_left -= 1
  for pick in from..payment.candidates.size {
    if @fits(payment.candidates[pick]) { return pick }
  }

  none
}

// At best, this branch goes on to explain every payment that still has room.
fn Search.is_promising(edit self, cents: Int) -> Bool {
  var most = cents
  for payment in @payments[@picks.size..] {
    if @next_fit(payment, 0) is not none { most += payment.cents }
  }

  most > @best.cents or (most == @best.cents and @may_raise_doubt())
}

// There can be a vast number of ties, so one is only worth finding if it may change the match of a
// payment that has no alternative yet.
fn Search.may_raise_doubt(edit self) -> Bool {
  for at, payment in @payments {
    if @best.explanations[at].alternative is not none { continue }

    best_pick = @best.picks[at]
    pick = if at < @picks.size { @picks[at] } else { @next_fit(payment, 0) }
    if pick != best_pick { return true }

    same = pick else continue
    if payment.candidates[same].any(demand => demand.count < demand.limit) { return true }
    if at >= @picks.size and @next_fit(payment, same + 1) is not none { return true }
  }

  false
}

// Tries the plan in which each payment takes its fallback, and those without one take what's left.
fn Search.try_fallbacks(edit self) {
  @set_picks(@payments.map(payment => payment.fallback))
  var cents = 0
  for at, payment in @payments {
    if payment.fallback is none {
      pick = @next_fit(payment, 0) else continue
      @picks[at] = pick
      for demand in payment.candidates[pick] { @taken[demand.pool] += demand.count }
    }

    cents += payment.cents
  }

  @consider(cents)
}

// Finds the ties that change one payment's candidate, and leave the rest of the best plan alone.
fn Search.try_single_changes(edit self) {
  @set_picks(@best.picks)
  for at, payment in @payments {
    if @best.explanations[at].alternative is not none { continue }

    pick = @picks[at] else continue
    @picks[at] = @other_fit(payment, pick) else continue
    @consider(@best.cents)
    @picks[at] = pick
  }
}

fn Search.set_picks(edit self, take picks: Picks) {
  @taken = List.filled(@pools.size, 0)
  for at, pick in picks {
    if pick is some(position) {
      for demand in @payments[at].candidates[position] { @taken[demand.pool] += demand.count }
    }
  }

  @picks = picks
}

// Returns a candidate that needs only what the payment's own pick takes, and what no pick does.
fn Search.other_fit(self, payment: Contender, pick: Size) -> Size? {
  held = Map.of(payment.candidates[pick], demand => (demand.pool, demand.count))
  for other, candidate in payment.candidates {
    has_room = candidate.all(demand => {
      extra = demand.count - (held.get(demand.pool) else 0)
      extra <= 0 or @taken[demand.pool] + extra <= demand.limit
    })

    if has_room and other != pick { return other }
  }

  none
}

// Compares the plan that the picks make with the best so far.
fn Search.consider(edit self, cents: Int) {
  claim @best.cents == max(old @best.cents, cents)

  // Only a better plan changes a match, or takes away an alternative.
  claim if cents <= old @best.cents { keeps(@best.explanations, old @best.explanations) }

  // A plan that's as good gives an alternative to each payment that it treats differently.
  claim if cents == old @best.cents {
    every at, tied in deal(@pools, @payments, @picks) {
      tied.documents == @best.explanations[at].documents
        or @best.explanations[at].alternative is not none
    }
  }

  if cents < @best.cents { return }

  @steps_left -= @pools.size + @payments.size
  explanations = deal(@pools, @payments, @picks)
  if cents > @best.cents {
    @best = Plan { cents, picks: @picks, explanations }
    return
  }

  for at, tied in explanations {
    edit best = @best.explanations[at]
    if best.alternative is not none { continue }
    best.alternative = if tied.documents != best.documents {
      tied.documents
    } else {
      tied.alternative
    }
  }
}

// The matches are the same, and no alternative is lost.
spec fn keeps(after: [Explanation], before: [Explanation]) -> Bool {
  after.size == before.size and every i, was in before {
    after[i].documents == was.documents
      and (was.alternative is none or after[i].alternative == was.alternative)
  }
}

// How many of a pool's documents have been dealt, and the limit of the demand that took the last.
data Dealt { count: Size = 0, limit: Size = 0 }

// Gives each payment the oldest documents left in the pools that its pick draws on. The
// alternatives here are those that only exchange a document for another of the same amount.
fn deal(pools: [Pool], payments: [Contender], picks: Picks) -> List<Explanation> {
  var dealt = List.filled(pools.size, Dealt {}), explanations = List<Explanation>()
  for at, payment in payments {
    var documents = List<Size>(), exchange: (Size, Size)? = none
    if picks[at] is some(pick) {
      for demand in payment.candidates[pick] {
        pool = pools[demand.pool]
        before = dealt[demand.pool]
        (start, end) = (before.count, before.count + demand.count)
        documents.extend(pool[start..end])
        dealt[demand.pool] = Dealt { count: end, limit: demand.limit }

        // The next document is free, or goes to a later payment, which may have this one instead.
        // The previous one went to an earlier payment, whose own limit has to allow the exchange.
        if end < demand.limit {
          exchange = (pool[end - 1], pool[end])
        } else if start < before.limit {
          exchange = (pool[start], pool[start - 1])
        }
      }
    }

    alternative = exchange.map(((given, gotten)) => {
      documents.map(document => if document == given { gotten } else { document }).sorted()
    })

    explanations.push(Explanation { documents: documents.sorted(), alternative })
  }

  explanations
}
