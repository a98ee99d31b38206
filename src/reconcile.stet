// Matches a whole month's payments, one customer at a time.
import ./account { Account }
import ./books { Books }
import ./choice { Contender, Explanation }
import ./ledger { Ledger }

// How many steps a search may take. Without a limit, a few dozen invoices could take years.
pub data Effort { listing_steps: Int, choosing_steps: Int }

pub const usual_effort = Effort { listing_steps: 2_000_000, choosing_steps: 50_000_000 }

pub type Verdict =
  | certain
  | uncertain(alternative: List<Size>)  // It's empty if the alternative is to have no match.
  | unconfirmed                         // A search ran out of steps before it could tell.
  | unexplained(Reason)

pub table Reason    | text: Str {
  unknown_customer  | "the customer has no invoices"
  foreign_reference | "the reference names another customer's invoice"
  reference_differs | "nothing adds up with what the reference names"
  nothing_adds_up   | "nothing adds up"
  outbid            | "what adds up is needed for other payments"
}

// There's a verdict for each payment.
pub type Reconciliation { pub readonly ledger: Ledger, pub readonly verdicts: List<Verdict> }

// `named` has, for each payment, the documents that its reference names.
pub fn Reconciliation.new(books: Books, named: [List<Size>], effort: Effort) -> Reconciliation {
  verdicts = List.filled(books.payments.size, Verdict.unconfirmed)
  var month = Reconciliation { ledger: Ledger(books), verdicts }
  for customer in customers(books) { month.add_customer(books, customer, named, effort) }
  month
}

// Positions in the books, oldest first.
data Customer { documents: List<Size> = [], payments: List<Size> = [] }

fn customers(books: Books) -> List<Customer> {
  var by_name = Map<Text, Customer>()
  for at, payment in books.payments {
    by_name.get_or_insert(payment.customer, Customer {}).payments.push(at)
  }

  for at, document in books.documents {
    if edit by_name.get(document.customer) is some(customer) { customer.documents.push(at) }
  }

  by_name.values()
}

fn Reconciliation.add_customer(
  edit self,
  books: Books,
  customer: Customer,
  named: [List<Size>],
  effort: Effort,
) {
  account = Account(books, customer.documents, Set.of(customer.payments.flat_map(at => named[at])))
  listed = customer.payments.map(
    at => account.candidates(books.payments[at], named[at], effort.listing_steps)
  )
  contenders = List.filled_by(listed.size, i => {
    Contender {
      cents: books.payments[customer.payments[i]].amount.units,
      candidates: listed[i].list,
    }
  })

  chosen = choice.choose(account.pools, contenders, effort.choosing_steps)
  is_complete = chosen.is_complete and listed.all(candidates => candidates.is_complete)
  for i, at in customer.payments {
    if listed[i].list.is_empty() and listed[i].is_complete {
      @verdicts[at] = :unexplained(why_no_candidates(customer, named[at]))
    } else {
      @record(at, chosen.explanations[i], is_complete)
    }
  }
}

fn why_no_candidates(customer: Customer, named: [Size]) -> Reason {
  if customer.documents.is_empty() { return :unknown_customer }
  if named.any(at => not customer.documents.has(at)) { return :foreign_reference }
  if named.is_empty() { :nothing_adds_up } else { :reference_differs }
}

fn Reconciliation.record(edit self, payment: Size, explanation: Explanation, is_complete: Bool) {
  // **A match that has an equally good alternative is marked as uncertain.**
  claim if explanation.alternative is some(other) {
    @verdicts[payment] is :uncertain(shown) and shown == other
  }

  // Only a match that a finished search found no alternative to is called certain.
  claim (@verdicts[payment] is :certain)
    == (is_complete and explanation.alternative is none and not explanation.documents.is_empty())
  claim if not explanation.documents.is_empty() {
    @ledger.settled[payment] == explanation.documents
  }

  is_matched = not explanation.documents.is_empty()
  if is_matched and not @ledger.settle(payment, explanation.documents) {
    panic("the search chose a match that breaks a rule")
  }

  @verdicts[payment] = match explanation.alternative {
    some(other) => :uncertain(other)
    none if not is_complete => :unconfirmed
    none => if is_matched { :certain } else { :unexplained(:outbid) }
  }
}
