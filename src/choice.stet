// Chooses among the candidates for all of one customer's payments together, so as to explain the
// most money. It's a depth-first search that skips any branch that can't catch up with the best.
//
// The payments come oldest first, and each takes the oldest documents left in a pool. That loses
// nothing, since a later payment may have any document in the pool that an earlier one may.
import ./account { Candidate, Pool }

pub data Contender { cents: Int, candidates: List<Candidate> }

// `documents` is empty if the payment is left without a match.
pub data Explanation { documents: List<Size> }

// `is_complete` is false if the steps ran out, so that there may be a better choice.
pub data Choice { explanations: List<Explanation>, is_complete: Bool }

pub fn choose(pools: [Pool], payments: [Contender], steps: Int) -> Choice {
  var search = Search { pools, payments, steps_left: steps, taken: List.filled(pools.size, 0) }
  search.visit(0)
  Choice { explanations: search.best.explanations, is_complete: search.is_complete }
}

// For each payment, the position of the candidate that it takes, if any.
type Picks = List<Size?>

type Plan { cents: Int, explanations: List<Explanation> }

type Search {
  pools: [Pool],
  payments: [Contender],
  steps_left: Int,
  is_complete: Bool = true,
  picks: Picks = [],  // For the payments that this branch has decided.
  taken: List<Int>,   // How many documents those picks take from each pool.
  best: Plan = Plan { cents: -1, explanations: [] },
}

// Tries the choices for the next payment. `cents` is what the picks so far explain. Every payment
// gets its first choice even when the steps have run out, so there's always a whole plan.
fn Search.visit(edit self, cents: Int) {
  if @steps_left > 0 and not @is_promising(cents) { return }
  payment = @payments.get(@picks.size) else return @consider(cents)

  for pick, candidate in payment.candidates {
    if not @fits(candidate) { continue }

    for demand in candidate { @taken[demand.pool] += demand.count }
    @visit_with(pick, cents + payment.cents)
    for demand in candidate { @taken[demand.pool] -= demand.count }

    if @steps_left <= 0 {
      @is_complete = false
      return
    }
  }

  @visit_with(none, cents)
}

fn Search.visit_with(edit self, pick: Size?, cents: Int) {
  @picks.push(pick)
  @visit(cents)
  _ = @picks.pop()
}

fn Search.fits(edit self, candidate: Candidate) -> Bool {
  for demand in candidate {
    @steps_left -= 1
    if @taken[demand.pool] + demand.count > demand.limit { return false }
  }

  true
}

// Returns the first of a payment's candidates, at or after `from`, that the picks leave room for.
fn Search.next_fit(edit self, payment: Contender, from: Size) -> Size? {
  @steps_left -= 1
  for pick in from..payment.candidates.size {
    if @fits(payment.candidates[pick]) { return pick }
  }

  none
}

// At best, this branch goes on to explain every payment that still has room.
fn Search.is_promising(edit self, cents: Int) -> Bool {
  var most = cents
  for payment in @payments[@picks.size..] {
    if @next_fit(payment, 0) is not none { most += payment.cents }
  }

  most > @best.cents
}

fn Search.consider(edit self, cents: Int) {
  if cents <= @best.cents { return }

  @steps_left -= @pools.size + @payments.size
  @best = Plan { cents, explanations: deal(@pools, @payments, @picks) }
}

// Gives each payment the oldest documents left in the pools that its pick draws on.
fn deal(pools: [Pool], payments: [Contender], picks: Picks) -> List<Explanation> {
  var taken = List.filled(pools.size, 0), explanations = List<Explanation>()
  for at, payment in payments {
    var documents = List<Size>()
    if picks[at] is some(pick) {
      for demand in payment.candidates[pick] {
        start = taken[demand.pool]
        taken[demand.pool] += demand.count
        documents.extend(pools[demand.pool][start..start + demand.count])
      }
    }

    explanations.push(Explanation { documents: documents.sorted() })
  }

  explanations
}
