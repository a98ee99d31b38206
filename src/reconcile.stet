// Matches a whole month's payments, one customer at a time.
import ./books { Books }
import ./choice { Contender, Explanation }
import ./customers { Customer }
import ./ledger { Ledger }

// How many steps a search may take. Without a limit, a few dozen invoices could take years.
pub data Effort { listing_steps: Int, choosing_steps: Int }

pub const usual_effort = Effort { listing_steps: 2_000_000, choosing_steps: 50_000_000 }

pub type Verdict =
  | certain
  | uncertain(alternative: List<Size>)  // It's empty if the alternative is to have no match.
  | unconfirmed                         // A search ran out of steps before it could tell.
  | unexplained(Reason)

pub table Reason    | text: Str {
  unknown_customer  | "the customer has no invoices"
  foreign_reference | "the reference names another customer's invoice"
  reference_differs | "nothing adds up with what the reference names"
  nothing_adds_up   | "nothing adds up"
  outbid            | "what adds up is needed for other payments"
}

// This is what the report is printed from.
pub type Reconciliation {
  pub readonly ledger: Ledger,
  pub readonly verdicts: List<Verdict>,
  offered: Set<Size> = Set(),  // The documents that are in some alternative.
}
  claim @verdicts.size == @ledger.settled.size
  claim every payment, verdict in @verdicts {
    match verdict {
      :certain => not @ledger.settled[payment].is_empty()
      :uncertain(other) => @ledger.is_alternative(payment, other)
      :unconfirmed => true
      :unexplained(_) => @ledger.settled[payment].is_empty()
    }
  }
  claim every verdict in @verdicts {
    if verdict is :uncertain(other) {
      every at in other { @offered.has(at) }
    }
  }
  // A bookkeeper who posts all the certain matches, and then an "or" line, uses nothing twice.
  claim every payment, documents in @ledger.settled {
    every verdict in @verdicts {
      if @verdicts[payment] is :certain and verdict is :uncertain(other) {
        every at in other { not documents.has(at) }
      }
    }
  }

// For each payment, `named` has the documents that its reference names, and `old_matches` has those
// that the old module settled with it, as its ledger accepted them.
pub fn Reconciliation.new(
  books: Books,
  named: [List<Size>],
  old_matches: [List<Size>],
  effort: Effort,
) -> Reconciliation {
  claim result.ledger.books == books

  verdicts = List.filled(books.payments.size, Verdict.unconfirmed)
  var month = Reconciliation { ledger: Ledger(books), verdicts }
  for customer in customers.all(books, named) {
    month.add_customer(books, customer, named, old_matches, effort)
  }

  month
}

fn Reconciliation.add_customer(
  edit self,
  books: Books,
  customer: Customer,
  named: [List<Size>],
  old_matches: [List<Size>],
  effort: Effort,
) {
  claim @ledger.books == old @ledger.books

  account = customer.account(books)
  var open = List<Size>(), contenders = List<Contender>(), is_all_listed = true
  for at in customer.payments {
    payment = books.payments[at]

    // Nothing else can take these documents, so the match stands however the search ends.
    is_only_claim = named[at].all(document => customer.times_named[document] == 1)
    if is_only_claim and ledger.can_explain(books, payment, named[at]) {
      @record(at, named[at], :certain)
      continue
    }

    candidates = account.candidates(payment, named[at], effort.listing_steps)
    if candidates.list.is_empty() and candidates.is_complete {
      @record(at, [], :unexplained(why_no_candidates(customer, named[at])))
      continue
    }

    open.push(at)
    contenders.push(Contender { cents: payment.amount.units, candidates: candidates.list })
    if not candidates.is_complete { is_all_listed = false }
  }

  chosen = choice.choose(account.pools, contenders, effort.choosing_steps)
  is_complete = is_all_listed and chosen.is_complete

  old_plan: List<List<Size>> = open.map(at => {
    if account.permits(books.payments[at], named[at], old_matches[at]) {
      old_matches[at]
    } else {
      []
    }
  })

  explanations = if is_complete {
    chosen.explanations
  } else {
    better_of(contenders, chosen.explanations, old_plan)
  }

  for i, at in open {
    @record(at, explanations[i].documents, verdict_on(explanations[i], is_complete))
  }
}

// A search that's cut short can do worse than the old module did, or miss that it did as well.
fn better_of(
  payments: [Contender],
  chosen: [Explanation],
  old_plan: [List<Size>],
) -> List<Explanation> {
  require chosen.size == payments.size and old_plan.size == payments.size

  lead = explained(payments, chosen.map(each => each.documents)) - explained(payments, old_plan)
  if lead < 0 {
    return old_plan.map(documents => Explanation { documents, alternative: none })
  }

  var explanations = copy chosen
  for i, documents in old_plan {
    if lead == 0 and chosen[i].alternative is none and documents != chosen[i].documents {
      explanations[i].alternative = documents
    }
  }

  explanations
}

fn explained(payments: [Contender], plan: [List<Size>]) -> Int {
  var cents = 0
  for i, payment in payments {
    if not plan[i].is_empty() { cents += payment.cents }
  }

  cents
}

fn why_no_candidates(customer: Customer, named: [Size]) -> Reason {
  if customer.documents.is_empty() { return :unknown_customer }
  if named.any(at => not customer.documents.has(at)) { return :foreign_reference }
  if named.is_empty() { :nothing_adds_up } else { :reference_differs }
}

fn verdict_on(explanation: Explanation, is_complete: Bool) -> Verdict {
  // **A match that has an equally good alternative is marked as uncertain.**
  claim if explanation.alternative is some(other) { result is :uncertain(shown) and shown == other }

  // Only a match that a finished search found no alternative to is called certain.
  claim (result is :certain)
    == (is_complete and explanation.alternative is none and not explanation.documents.is_empty())

  match explanation.alternative {
    some(other) => :uncertain(other)
    none if not is_complete => :unconfirmed
    none => if explanation.documents.is_empty() { :unexplained(:outbid) } else { :certain }
  }
}

// Only a bug in the search can make this panic, and then no report is better than a wrong one.
fn Reconciliation.record(edit self, payment: Size, documents: [Size], take verdict: Verdict) {
  require payment < @verdicts.size
  claim @verdicts[payment] == old verdict and @ledger.settled[payment] == documents
  claim @ledger.books == old @ledger.books
  claim every other in 0..@verdicts.size {
    other == payment
      or (@verdicts[other] == (old @verdicts)[other]
        and @ledger.settled[other] == (old @ledger.settled)[other])
  }

  if @ledger.is_matched(payment) or @verdicts[payment] is not :unconfirmed {
    panic("the search decided a payment twice")
  }

  if not documents.is_empty() and not @ledger.settle(payment, documents) {
    panic("the search chose a match that breaks a rule")
  }

  if not @accepts(payment, verdict) { panic("the search gave a verdict that breaks a rule") }
  if verdict is :uncertain(other) { @offered.extend(other) }
  @verdicts[payment] = verdict
}

// Says whether a verdict fits the payment's match in the ledger, and the verdicts so far.
fn Reconciliation.accepts(self, payment: Size, verdict: Verdict) -> Bool {
  documents = @ledger.settled[payment]
  match verdict {
    :certain => not documents.is_empty() and not documents.any(at => @offered.has(at))
    :uncertain(other) =>
      @ledger.accepts_alternative(payment, other) and not other.any(at => @is_certainly_settled(at))
    :unconfirmed => true
    :unexplained(_) => documents.is_empty()
  }
}

fn Reconciliation.is_certainly_settled(self, document: Size) -> Bool {
  @ledger.settled_by[document] is some(payment) and @verdicts[payment] is :certain
}
