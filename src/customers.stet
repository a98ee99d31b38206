// Splits the books by customer, since no match crosses from one to another.
import ./account { Account }
import ./books { Books }
import ./references { Reference }
import ./positions

// Everything here is a position in the books, and the lists are oldest first.
pub data Customer {
  documents: List<Size> = [],
  payments: List<Size> = [],
  times_named: Map<Size, Int> = Map(),  // How many of these payments' references name a document.
}

// Returns the customers who have paid something.
pub fn all(books: Books, references: [Reference]) -> List<Customer> {
  // Every payment is listed, and only once.
  claim every at in 0..books.payments.size {
    any customer in result { customer.payments.has(at) }
  }

  claim every customer in result { positions.is_rising(customer.payments) }
  claim every i, customer in result {
    every earlier in result[..i] {
      every at in customer.payments { not earlier.payments.has(at) }
    }
  }

  var by_name = Map<Text, Customer>()
  for at, payment in books.payments {
    invariant lists_payments(by_name, books, at)

    edit customer = by_name.get_or_insert(payment.customer, Customer {})
    customer.payments.push(at)
    for document in references[at].named { customer.times_named.increment(document) }
  }

  for at, document in books.documents {
    if edit by_name.get(document.customer) is some(customer) { customer.documents.push(at) }
  }

  by_name.values()
}

// Each of the first `count` payments is listed under its own customer's name, and nothing else is.
spec fn lists_payments(by_name: Map<Text, Customer>, books: Books, count: Int) -> Bool {
  count <= books.payments.size
    and (every at in 0..count {
      by_name.get(books.payments[at].customer) is some(customer) and customer.payments.has(at)
    })
    and every name, customer in by_name {
      positions.is_rising(customer.payments)
        and every at in customer.payments { at < count and books.payments[at].customer == name }
    }
}

pub fn Customer.account(self, books: Books) -> Account {
  Account(books, @documents, Set.of(@times_named.keys()))
}
