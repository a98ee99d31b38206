// Splits the books by customer, since no match crosses from one to another.
import ./account { Account }
import ./books { Books }

// Everything here is a position in the books, and the lists are oldest first.
pub data Customer {
  documents: List<Size> = [],
  payments: List<Size> = [],
  times_named: Map<Size, Int> = Map(),  // How many of these payments' references name a document.
}

// Returns the customers who have paid something.
pub fn all(books: Books, named: [List<Size>]) -> List<Customer> {
  var by_name = Map<Text, Customer>()
  for at, payment in books.payments {
    edit customer = by_name.get_or_insert(payment.customer, Customer {})
    customer.payments.push(at)
    for document in named[at] { customer.times_named.increment(document) }
  }

  for at, document in books.documents {
    if edit by_name.get(document.customer) is some(customer) { customer.documents.push(at) }
  }

  by_name.values()
}

pub fn Customer.account(self, books: Books) -> Account {
  Account(books, @documents, Set.of(@times_named.keys()))
}
