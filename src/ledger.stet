// The matches that have been made. A search only proposes them, and `settle` checks them.
import ./books { Books, Payment }

// `settled` has a list for each payment, with the positions of the documents that it settles. The
// list is empty if the payment has no match. `settled_by` is the same thing, seen from each
// document.
pub type Ledger {
  pub readonly books: Books,
  pub readonly settled: List<List<Size>>,
  pub readonly settled_by: List<Size?>,
}
  claim @settled.size == @books.payments.size and @settled_by.size == @books.documents.size
  claim every payment, documents in @settled {
    documents.is_empty() or explains(@books, @books.payments[payment], documents)
  }
  claim every payment, documents in @settled {
    every at in documents { @settled_by.get(at) == some(some(payment)) }
  }
  claim every at, holder in @settled_by {
    if holder is some(payment) { payment < @settled.size and @settled[payment].has(at) }
  }
  // No invoice or credit note is in two matches.
  claim every payment, documents in @settled {
    every other, others in @settled {
      other == payment or every at in documents { not others.has(at) }
    }
  }

// The documents are the payer's own, none of them is used up or there twice, and they add up to the
// cent.
pub spec fn explains(books: Books, payment: Payment, documents: [Size]) -> Bool {
  (every at in documents {
    0 <= at < books.documents.size
      and books.documents[at].customer == payment.customer
      and not books.is_used_up[at]
  })
    and (every i in 0..documents.size { not documents[..i].has(documents[i]) })
    and documents.sum(at => books.documents[at].amount.units) == payment.amount.units
}

pub fn can_explain(books: Books, payment: Payment, documents: [Size]) -> Bool {
  claim result == explains(books, payment, documents)

  var cents = 0
  for i, at in documents {
    document = books.documents.get(at) else return false
    if document.customer != payment.customer or documents[..i].has(at) { return false }
    if books.is_used_up[at] { return false }
    cents += document.amount.units
  }

  cents == payment.amount.units
}

pub fn Ledger.new(take books: Books) -> Ledger {
  claim result.books == old books and result.settled.all(documents => documents.is_empty())

  Ledger {
    settled: List.filled(books.payments.size, List<Size>()),
    settled_by: List.filled(books.documents.size, none),
    books,
  }
}

pub fn Ledger.is_matched(self, payment: Size) -> Bool { not @settled[payment].is_empty() }

// The documents could be posted in place of the payment's match. An empty list stands for no match.
pub spec fn Ledger.is_alternative(self, payment: Size, documents: [Size]) -> Bool {
  payment < @settled.size
    and ((any at in documents { not @settled[payment].has(at) })
      or any at in @settled[payment] { not documents.has(at) })
    and (documents.is_empty() or explains(@books, @books.payments[payment], documents))
}

pub fn Ledger.accepts_alternative(self, payment: Size, documents: [Size]) -> Bool {
  require payment < @settled.size
  claim result == @is_alternative(payment, documents)

  settled = @settled[payment]
  differs = documents.any(at => not settled.has(at)) or settled.any(at => not documents.has(at))
  differs and (documents.is_empty() or can_explain(@books, @books.payments[payment], documents))
}

// Records a match, or returns false and changes nothing if it would break a rule.
pub fn Ledger.settle(edit self, payment: Size, documents: [Size]) -> Bool {
  require payment < @settled.size
  claim result
    == old (@settled[payment].is_empty()
      and explains(@books, @books.payments[payment], documents)
      and every others in @settled {
        every at in documents { not others.has(at) }
      })

  claim @books == old @books
  claim if result { @settled[payment] == documents } else { @settled == old @settled }
  claim every other, others in @settled { other == payment or others == (old @settled)[other] }

  if @is_matched(payment) { return false }
  if not can_explain(@books, @books.payments[payment], documents) { return false }
  if documents.any(at => @settled_by[at] is not none) { return false }

  for at in documents { @settled_by[at] = payment }
  @settled[payment] = documents
  true
}
