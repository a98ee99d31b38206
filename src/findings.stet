// Runs the searches for one customer. What they find is only proposed, until reconcile records it.
import ./account { Account, Candidate, Candidates, includes }
import ./books { Books, Payment }
import ./choice { Contender }
import ./customers { Customer }
import ./ledger
import ./references { Reference }
import ./rivals { Entrant, Outcome }
import ./positions

// How many steps a search may take. Without a limit, a few dozen invoices could take years.
pub data Effort { listing_steps: Int, choosing_steps: Int }

pub const usual_effort = Effort { listing_steps: 2_000_000, choosing_steps: 50_000_000 }

// Each of the customer's payments is in `by_reference`, `without_candidates` or `searched`.
pub data Findings {
  by_reference: List<Size> = [],
  without_candidates: List<Size> = [],
  searched: List<Size> = [],
  outcomes: List<Outcome> = [],  // One for each of `searched`.
}

pub spec fn Findings.covers(self, payment: Size) -> Bool {
  @by_reference.has(payment) or @without_candidates.has(payment) or @searched.has(payment)
}

pub fn Findings.new(
  books: Books,
  customer: Customer,
  references: [Reference],
  old_matches: [List<Size>],
  effort: Effort,
) -> Findings {
  claim result.by_reference
    == customer.payments.filter(at => reference_settles(books, customer, references, at))
  claim every at: Size { result.covers(at) == customer.payments.has(at) }
  claim if positions.is_rising(customer.payments) { positions.is_rising(result.searched) }
  claim result.outcomes.size == result.searched.size

  // A payment is only left out of the choice if it has no entrant.
  claim every at in result.without_candidates {
    account = customer.account(books)
    entrant_for(account, books.payments[at], references[at], old_matches[at], effort) is none
  }

  // The choice is made among the entrants for all the other payments.
  claim last rivals.choose(_, entrants, _) returned _
    and entrants.size == result.searched.size
    and every i, at in result.searched {
      account = customer.account(books)
      entrant_for(account, books.payments[at], references[at], old_matches[at], effort)
        == entrants[i]
    }

  // Its matches and alternatives are all passed on, and so is whether each was cut short.
  claim last rivals.choose(_, _, _) returned outcomes and result.outcomes == outcomes

  account = customer.account(books)
  var found = Findings {}, entrants = List<Entrant>()
  for done, at in customer.payments {
    invariant every other: Size { found.covers(other) == customer.payments[..done].has(other) }
    invariant entrants.size == found.searched.size and every i, each in found.searched {
      entrant_for(account, books.payments[each], references[each], old_matches[each], effort)
        == entrants[i]
    }

    if reference_settles(books, customer, references, at) {
      found.by_reference.push(at)
      continue
    }

    match entrant_for(account, books.payments[at], references[at], old_matches[at], effort) {
      none => found.without_candidates.push(at)
      some(entrant) => {
        found.searched.push(at)
        entrants.push(entrant)
      }
    }
  }

  Findings { ..found, outcomes: rivals.choose(account.pools, entrants, effort.choosing_steps) }
}

// Lists a payment's candidates for the choice, or returns none if it's known to have none.
fn entrant_for(
  account: Account,
  payment: Payment,
  reference: Reference,
  old_match: [Size],
  effort: Effort,
) -> Entrant? {
  spec listed = account.candidates(payment, reference, effort.listing_steps)

  // A list of candidates that was cut short is never taken for a whole one.
  claim (result is none) == (listed.is_complete and listed.list.is_empty())

  // The entrant has all the candidates that were listed, for the amount that was paid.
  claim if result is some(entrant) {
    stands_for(entrant, payment, listed)
      and if entrant.unlisted is some(pools) { pools == account.pools_in_reach(payment, reference) }
  }

  candidates = account.candidates(payment, reference, effort.listing_steps)
  if candidates.is_complete and candidates.list.is_empty() { return none }

  fallback = account.as_candidate(payment, reference, old_match)
  Entrant {
    contender: contender(payment.amount.units, candidates.list, fallback),
    unlisted: if candidates.is_complete {
      none
    } else {
      account.pools_in_reach(payment, reference)
    },
  }
}

// What the reference names adds up, and nothing else can take it, so the match stands however the
// search ends.
fn reference_settles(books: Books, customer: Customer, references: [Reference], at: Size) -> Bool {
  named = references[at].named
  named.all(document => customer.times_named[document] == 1)
    and ledger.can_explain(books, books.payments[at], named)
}

// The old module's match is the fallback, so a search that's cut short does at least as well. It's
// only added to a list that was cut short, since a whole one has it, less any part that cancels
// out.
fn contender(cents: Int, listed: [Candidate], old_match: Candidate?) -> Contender {
  claim result.cents == cents and offers(result, listed)

  known = old_match else return Contender { cents, candidates: listed, fallback: none }
  if listed.find_where(candidate => includes(known, candidate)) is some(pick) {
    return Contender { cents, candidates: listed, fallback: pick }
  }

  Contender { cents, candidates: listed + [known], fallback: listed.size }
}

spec fn stands_for(entrant: Entrant, payment: Payment, listed: Candidates) -> Bool {
  entrant.contender.cents == payment.amount.units
    and offers(entrant.contender, listed.list)
    and (entrant.unlisted is none) == listed.is_complete
}

spec fn offers(payment: Contender, listed: [Candidate]) -> Bool {
  payment.candidates.first_items(listed.size) == listed
}
