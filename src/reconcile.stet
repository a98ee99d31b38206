// Matches a whole month's payments, one customer at a time.
import ./account { Account }
import ./books { Books }
import ./choice { Contender }
import ./ledger { Ledger }

// How many steps a search may take. Without a limit, a few dozen invoices could take years.
pub data Effort { listing_steps: Int, choosing_steps: Int }

pub const usual_effort = Effort { listing_steps: 2_000_000, choosing_steps: 50_000_000 }

pub type Reconciliation { pub readonly ledger: Ledger }

// `named` has, for each payment, the documents that its reference names.
pub fn Reconciliation.new(books: Books, named: [List<Size>], effort: Effort) -> Reconciliation {
  var month = Reconciliation { ledger: Ledger(books) }
  for customer in customers(books) { month.add_customer(books, customer, named, effort) }
  month
}

// Positions in the books, oldest first.
data Customer { documents: List<Size> = [], payments: List<Size> = [] }

fn customers(books: Books) -> List<Customer> {
  var by_name = Map<Text, Customer>()
  for at, payment in books.payments {
    by_name.get_or_insert(payment.customer, Customer {}).payments.push(at)
  }

  for at, document in books.documents {
    if edit by_name.get(document.customer) is some(customer) { customer.documents.push(at) }
  }

  by_name.values()
}

fn Reconciliation.add_customer(
  edit self,
  books: Books,
  customer: Customer,
  named: [List<Size>],
  effort: Effort,
) {
  account = Account(books, customer.documents, Set.of(customer.payments.flat_map(at => named[at])))
  contenders = customer.payments.map(at => {
    payment = books.payments[at]
    candidates = account.candidates(payment, named[at], effort.listing_steps)
    Contender { cents: payment.amount.units, candidates: candidates.list }
  })

  chosen = choice.choose(account.pools, contenders, effort.choosing_steps)
  for i, at in customer.payments { @record(at, chosen.explanations[i].documents) }
}

fn Reconciliation.record(edit self, payment: Size, documents: [Size]) {
  if not documents.is_empty() and not @ledger.settle(payment, documents) {
    panic("the search chose a match that breaks a rule")
  }
}
