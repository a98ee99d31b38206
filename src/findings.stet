// Runs the searches for one customer. What they find is only proposed, until reconcile records it.
import ./books { Books }
import ./choice { Contender, Explanation }
import ./customers { Customer }
import ./ledger

// How many steps a search may take. Without a limit, a few dozen invoices could take years.
pub data Effort { listing_steps: Int, choosing_steps: Int }

pub const usual_effort = Effort { listing_steps: 2_000_000, choosing_steps: 50_000_000 }

// Each of the customer's payments is in one of the first three lists.
pub data Findings {
  by_reference: List<Size> = [],
  without_candidates: List<Size> = [],
  open: List<Size> = [],
  explanations: List<Explanation> = [],  // One for each of `open`.
  is_complete: Bool = true,              // No search ran out of steps.
}

pub spec fn Findings.covers(self, payment: Size) -> Bool {
  @by_reference.has(payment) or @without_candidates.has(payment) or @open.has(payment)
}

pub fn Findings.new(
  books: Books,
  customer: Customer,
  named: [List<Size>],
  old_matches: [List<Size>],
  effort: Effort,
) -> Findings {
  claim result.by_reference
    == customer.payments.filter(at => reference_settles(books, customer, named, at))
  claim every at: Size { result.covers(at) == customer.payments.has(at) }
  claim if customers.is_rising(customer.payments) { customers.is_rising(result.open) }
  claim result.explanations.size == result.open.size

  // A list of candidates that was cut short is never taken for a whole one.
  claim every at in result.without_candidates {
    listed = customer.account(books).candidates(books.payments[at], named[at], effort.listing_steps)
    listed.is_complete and listed.list.is_empty()
  }

  claim if result.is_complete {
    every at in result.open {
      customer.account(books)
        .candidates(books.payments[at], named[at], effort.listing_steps).is_complete
    }
  }

  // The choice is made among all the candidates that were listed, for the amounts that were paid.
  claim last choice.choose(_, contenders, _) returned _
    and contenders.size == result.open.size
    and every i, at in result.open {
      listed =
        customer.account(books).candidates(books.payments[at], named[at], effort.listing_steps)
      contenders[i].cents == books.payments[at].amount.units
        and contenders[i].candidates == listed.list
    }

  // If it was cut short, that's passed on. So are its alternatives, unless old matches do better.
  claim last choice.choose(_, contenders, _) returned chosen
    and (chosen.is_complete or not result.is_complete)
    and (keeps(result.explanations, chosen.explanations)
      or (not result.is_complete
        and explained(contenders, result.explanations)
          > explained(contenders, chosen.explanations)))

  account = customer.account(books)
  var found = Findings {}, contenders = List<Contender>()
  for at in customer.payments {
    if reference_settles(books, customer, named, at) {
      found.by_reference.push(at)
      continue
    }

    candidates = account.candidates(books.payments[at], named[at], effort.listing_steps)
    if candidates.list.is_empty() and candidates.is_complete {
      found.without_candidates.push(at)
      continue
    }

    found.open.push(at)
    contenders.push(Contender {
      cents: books.payments[at].amount.units,
      candidates: candidates.list,
    })

    if not candidates.is_complete { found.is_complete = false }
  }

  chosen = choice.choose(account.pools, contenders, effort.choosing_steps)
  if chosen.explanations.size != contenders.size { panic("the choice left out a payment") }
  if found.is_complete and chosen.is_complete {
    return Findings { ..found, explanations: chosen.explanations }
  }

  fallback = found.open.map(at => {
    is_permitted = account.permits(books.payments[at], named[at], old_matches[at])
    Explanation { documents: if is_permitted { old_matches[at] } else { [] }, alternative: none }
  })

  explanations = better_of(contenders, chosen.explanations, fallback)
  Findings { ..found, explanations, is_complete: false }
}

// What the reference names adds up, and nothing else can take it, so the match stands however the
// search ends.
fn reference_settles(books: Books, customer: Customer, named: [List<Size>], at: Size) -> Bool {
  named[at].all(document => customer.times_named[document] == 1)
    and ledger.can_explain(books, books.payments[at], named[at])
}

// The matches are the same, and no alternative is lost.
spec fn keeps(after: [Explanation], before: [Explanation]) -> Bool {
  after.size == before.size and every i, was in before {
    after[i].documents == was.documents
      and (was.alternative is none or after[i].alternative == was.alternative)
  }
}

// A search that's cut short can do worse than the old module did, or miss that it did as well.
fn better_of(
  payments: [Contender],
  chosen: [Explanation],
  fallback: [Explanation],
) -> List<Explanation> {
  require chosen.size == payments.size and fallback.size == payments.size
  claim if explained(payments, fallback) > explained(payments, chosen) {
    result == fallback
  } else {
    keeps(result, chosen)
  }

  claim if explained(payments, fallback) == explained(payments, chosen) {
    every i, other in fallback {
      other.documents == result[i].documents or result[i].alternative is not none
    }
  }

  lead = explained(payments, chosen) - explained(payments, fallback)
  if lead < 0 { return fallback }
  if lead > 0 { return chosen }

  var explanations = copy chosen
  for i, other in fallback {
    if chosen[i].alternative is none and other.documents != chosen[i].documents {
      explanations[i].alternative = other.documents
    }
  }

  explanations
}

fn explained(payments: [Contender], explanations: [Explanation]) -> Int {
  require explanations.size == payments.size
  claim result == range_list(0, payments.size).sum(i => {
    if explanations[i].documents.is_empty() { 0 } else { payments[i].cents }
  })

  var cents = 0
  for i, payment in payments {
    if not explanations[i].documents.is_empty() { cents += payment.cents }
  }

  cents
}
