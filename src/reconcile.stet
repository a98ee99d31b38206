// Matches a whole month's payments, one customer at a time.
import ./books { Books }
import ./choice { Explanation }
import ./customers { Customer }
import ./findings { Effort, Findings }
import ./ledger { Ledger }
import ./reasons { Reason, why_no_candidates }
import ./references { Reference }
import ./rivals { Outcome }
import ./positions

pub type Verdict =
  | certain
  | uncertain(alternative: List<Size>, Ending)  // An empty alternative is to have no match.
  | unconfirmed                                 // A search ran out of steps before it could tell.
  | unexplained(Reason)

// If the search was cut short, there may be a better match than either of those that tie.
pub type Ending = finished | cut_short

// This is what the report is printed from.
pub type Reconciliation {
  pub readonly ledger: Ledger,
  pub readonly verdicts: List<Verdict>,
  references: List<Reference>,
  offered: Set<Size> = Set(),  // The documents that are in some alternative.
}
  claim @verdicts.size == @ledger.settled.size and @references.size == @verdicts.size
  claim every payment, verdict in @verdicts {
    match verdict {
      :certain => not @ledger.settled[payment].is_empty()
      :uncertain(other, _) => @ledger.is_alternative(payment, other)
      :unconfirmed => true
      :unexplained(_) => @ledger.settled[payment].is_empty()
    }
  }
  claim every verdict in @verdicts {
    if verdict is :uncertain(other, _) {
      every at in other { @offered.has(at) }
    }
  }
  // A payment that quotes a closed number is given nothing that it doesn't name.
  claim every payment, reference in @references {
    if reference.quotes_closed {
      (every at in @ledger.settled[payment] { reference.named.has(at) })
        and if @verdicts[payment] is :uncertain(other, _) {
          every at in other { reference.named.has(at) }
        }
    }
  }
  // A bookkeeper who posts all the certain matches, and then an "or" line, uses nothing twice.
  claim every payment, documents in @ledger.settled {
    every verdict in @verdicts {
      if @verdicts[payment] is :certain and verdict is :uncertain(other, _) {
        every at in other { not documents.has(at) }
      }
    }
  }

// For each payment, `old_matches` has the documents that the old module settled with it, as its
// ledger accepted them.
pub fn Reconciliation.new(
  books: Books,
  references: [Reference],
  old_matches: [List<Size>],
  effort: Effort,
) -> Reconciliation {
  require references.size == books.payments.size
  claim result.ledger.books == books and result.references == references
  claim every customer in customers.all(books, references) {
    result.reports(Findings(books, customer, references, old_matches, effort))
  }

  payers = customers.all(books, references)
  found = payers.map(customer => Findings(books, customer, references, old_matches, effort))
  verdicts = List.filled(books.payments.size, Verdict.unconfirmed)
  var reconciled = Reconciliation { ledger: Ledger(books), verdicts, references }
  for done, customer in payers {
    invariant every i in 0..done { reconciled.reports(found[i]) }

    // No two customers share a payment, so this leaves the earlier verdicts alone.
    spec before = reconciled
    reconciled.add_customer(customer, found[done], effort)
    prove every i in 0..done { reconciled.reports(found[i]) } by {
      prove every at in payers[i].payments { not customer.payments.has(at) }
      still_reports(before, reconciled, found[i])
    }
  }

  reconciled
}

// The matches and verdicts for a customer's payments are just what the search found.
spec fn Reconciliation.reports(self, found: Findings) -> Bool {
  (every at in found.by_reference {
    @verdicts.get(at) is some(:certain) and @ledger.settled.get(at) == @references.get(at)?.named
  })
    and (every at in found.without_candidates { @verdicts.get(at) is some(:unexplained(_)) })
    and found.outcomes.size == found.searched.size
    and every i, at in found.searched {
      @shows(at, found.outcomes[i].explanation, found.outcomes[i].is_complete)
    }
}

spec fn Reconciliation.shows(self, at: Size, found: Explanation, is_complete: Bool) -> Bool {
  at < @verdicts.size and @ledger.settled[at] == found.documents and match @verdicts[at] {
    // **A match that has an equally good alternative is marked as uncertain.**
    :uncertain(shown, ending) => found.alternative == shown and (ending is :finished) == is_complete
    :unconfirmed => found.alternative is none and not is_complete

    // Only a search that finished, and found no alternative, can settle the question.
    :certain | :unexplained(_) => found.alternative is none and is_complete
  }
}

spec fn Reconciliation.agrees_on(self, payment: Int, other: Reconciliation) -> Bool {
  @verdicts.get(payment) == other.verdicts.get(payment)
    and @ledger.settled.get(payment) == other.ledger.settled.get(payment)
}

proof fn still_reports(before: Reconciliation, after: Reconciliation, found: Findings) {
  require before.reports(found) and after.references == before.references
  require every at in 0..before.verdicts.size {
    if found.covers(at) { after.agrees_on(at, before) }
  }

  claim after.reports(found)
}

fn Reconciliation.add_customer(edit self, customer: Customer, found: Findings, effort: Effort) {
  require found.outcomes.size == found.searched.size
  claim if positions.is_rising(found.searched) { @reports(found) }
  claim @ledger.books == old @ledger.books and @references == old @references
  claim every at in 0..@verdicts.size { found.covers(at) or @agrees_on(at, old self) }

  for at in found.by_reference { @record(at, @references[at].named, :certain) }
  for at in found.without_candidates {
    payment = @ledger.books.payments[at]
    reason =
      why_no_candidates(@ledger.books, customer, payment, @references[at], effort.listing_steps)
    @record(at, [], :unexplained(reason))
  }

  for i, at in found.searched {
    Outcome { explanation, is_complete } = found.outcomes[i]
    @record(at, explanation.documents, verdict_on(explanation, is_complete))
  }
}

fn verdict_on(explanation: Explanation, is_complete: Bool) -> Verdict {
  // **A match that has an equally good alternative is marked as uncertain.**
  claim if explanation.alternative is some(other) {
    result is :uncertain(shown, _) and shown == other
  }

  // Only a match that a finished search found no alternative to is called certain.
  claim (result is :certain)
    == (is_complete and explanation.alternative is none and not explanation.documents.is_empty())

  match explanation.alternative {
    some(other) => :uncertain(other, if is_complete { :finished } else { :cut_short })
    none if not is_complete => :unconfirmed
    none => if explanation.documents.is_empty() { :unexplained(:outbid) } else { :certain }
  }
}

// Only a bug in the search can make this panic, and then no report is better than a wrong one.
fn Reconciliation.record(edit self, payment: Size, documents: [Size], take verdict: Verdict) {
  require payment < @verdicts.size
  claim (old @verdicts)[payment] is :unconfirmed
  claim @verdicts[payment] == old verdict and @ledger.settled[payment] == documents
  claim @ledger.books == old @ledger.books and @references == old @references
  claim every other in 0..@verdicts.size { other == payment or @agrees_on(other, old self) }

  if @ledger.is_matched(payment) or @verdicts[payment] is not :unconfirmed {
    panic("the search gave a payment two verdicts")
  }

  if not @references[payment].permits(documents) {
    panic("the search went beyond a reference that quotes a closed number")
  }

  if not documents.is_empty() and not @ledger.settle(payment, documents) {
    panic("the search chose a match that breaks a rule")
  }

  if not @accepts(payment, verdict) { panic("the search gave a verdict that breaks a rule") }
  if verdict is :uncertain(other, _) { @offered.extend(other) }
  @verdicts[payment] = verdict
}

// Says whether a verdict fits the payment's match in the ledger, and the verdicts so far.
fn Reconciliation.accepts(self, payment: Size, verdict: Verdict) -> Bool {
  documents = @ledger.settled[payment]
  match verdict {
    :certain => not documents.is_empty() and not documents.any(at => @offered.has(at))
    :uncertain(other, _) => @ledger.accepts_alternative(payment, other)
      and @references[payment].permits(other)
      and not other.any(at => @is_certainly_settled(at))
    :unconfirmed => true
    :unexplained(_) => documents.is_empty()
  }
}

fn Reconciliation.is_certainly_settled(self, document: Size) -> Bool {
  @ledger.settled_by[document] is some(payment) and @verdicts[payment] is :certain
}
