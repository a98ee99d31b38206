// Why a payment is unexplained.
import ./account { Account }
import ./books { Books, Payment }
import ./customers { Customer }
import ./references { Reference }

pub table Reason    | text: Str {
  unknown_customer  | "the customer has no invoices"
  foreign_reference | "the reference names another customer's invoice"
  already_settled   | "the reference names what a decision settled"
  closed_number     | "the reference quotes a number that isn't open"
  reference_differs | "nothing adds up with what the reference names"
  nothing_adds_up   | "nothing adds up"
  named_by_another  | "what adds up is named by another payment"
  outbid            | "what adds up is needed for other payments"
}

// Returns the first reason that applies. It's never `outbid`, which only the choice can find.
pub fn why_no_candidates(
  books: Books,
  customer: Customer,
  payment: Payment,
  reference: Reference,
  steps: Int,
) -> Reason {
  if customer.documents.is_empty() { return :unknown_customer }
  if reference.named.any(at => not customer.documents.has(at)) { return :foreign_reference }
  if reference.named.any(at => books.is_used_up[at]) { return :already_settled }
  if reference.quotes_closed { return :closed_number }
  if is_named_by_another(books, customer, payment, reference, steps) { return :named_by_another }
  if reference.named.is_empty() { :nothing_adds_up } else { :reference_differs }
}

// Says whether a payment without candidates would have one, if other payments' references kept
// nothing from it. It's false if the steps run out before one is found.
fn is_named_by_another(
  books: Books,
  customer: Customer,
  payment: Payment,
  reference: Reference,
  steps: Int,
) -> Bool {
  own = Set.of(reference.named)
  if customer.times_named.all((at, _) => own.has(at)) { return false }

  released = Account(books, customer.documents, own)
  not released.candidates(payment, reference, steps, :first).list.is_empty()
}
