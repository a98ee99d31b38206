// Amounts put against documents, and what they leave. Whether they come from the bookkeeper or from
// the search, `Postings.new` checks that they can stand together.
import ./books { Books, Document, Money, Payment }

// Puts `amount` of a payment against a document. It's negative for a credit note.
pub data Posting { payment: Size, document: Size, amount: Money }

// `left_open` has what's left of each document, and `left_over` what's left of each payment.
pub type Postings {
  pub readonly books: Books,
  pub readonly rows: List<Posting>,
  pub readonly left_open: List<Money>,
  pub readonly left_over: List<Money>,
}
  claim @left_open.size == @books.documents.size and @left_over.size == @books.payments.size
  claim can_stand(@books, @rows)
  claim every at, document in @books.documents {
    @left_open[at].units == document.amount.units - taken_from_document(@rows, at)
  }
  claim every at, payment in @books.payments {
    @left_over[at].units == payment.amount.units - taken_from_payment(@rows, at)
  }

// The rows never cross customers, or take more than a document's or a payment's amount.
pub spec fn can_stand(books: Books, rows: [Posting]) -> Bool {
  (every row in rows { is_own(books, row) })
    and (every at, document in books.documents {
      is_within(taken_from_document(rows, at), document.amount.units)
    })
    and every at, payment in books.payments {
      0 <= taken_from_payment(rows, at) <= payment.amount.units
    }
}

// The document is the payer's own, and the amount is a part of it, with the same sign.
spec fn is_own(books: Books, row: Posting) -> Bool {
  books.payments.get(row.payment) is some(payment)
    and books.documents.get(row.document) is some(document)
    and document.customer == payment.customer
    and is_within(row.amount.units, document.amount.units)
}

spec fn is_within(cents: Int, whole: Int) -> Bool { min(whole, 0) <= cents <= max(whole, 0) }

spec fn taken_from_document(rows: [Posting], at: Int) -> Int {
  rows.sum(row => if row.document == at { row.amount.units } else { 0 })
}

spec fn taken_from_payment(rows: [Posting], at: Int) -> Int {
  rows.sum(row => if row.payment == at { row.amount.units } else { 0 })
}

pub type PostingError =
  | other_customer(id: Text, number: Text)
  | opposite_sign(id: Text, number: Text)
  | repeated(id: Text, number: Text)
  | exceeds_document(id: Text, number: Text)
  | exceeds_payment(id: Text)
  | below_zero(id: Text)

pub PostingError is Shown {
  fn text(self) -> Text {
    match self {
      :other_customer(id, number) => "{id} is put against {number}, which is another customer's"
      :opposite_sign(id, number) => "{id} is put against {number} with the opposite sign"
      :repeated(id, number) => "{id} is put against {number} twice"
      :exceeds_document(id, number) => "{id} takes more of {number} than is left of it"
      :exceeds_payment(id) => "the rows for {id} add up to more than the payment"
      :below_zero(id) => "the rows for {id} add up to less than zero"
    }
  }
}

pub fn Postings.new(books: Books, rows: [Posting]) -> Postings {
  claim if succeeds { result.books == books and result.rows == rows }

  var left_open = books.documents.map(document => document.amount), seen = Set<(Size, Size)>()
  var left_over: List<Money> = books.payments.map(payment => payment.amount)
  for done, row in rows {
    invariant every earlier in rows[..done] { is_own(books, earlier) }
    invariant every at, given in books.documents {
      left_open[at].units == given.amount.units - taken_from_document(rows[..done], at)
        and is_within(left_open[at].units, given.amount.units)
    }

    invariant every at, given in books.payments {
      left_over[at].units == given.amount.units - taken_from_payment(rows[..done], at)
    }

    payment = books.payments[row.payment]
    document = books.documents[row.document]
    (id, number) = (payment.id, document.number)
    if document.customer != payment.customer { fail PostingError.other_customer(id, number) }
    if row.amount.units.sign() * document.amount.units.sign() < 0 {
      fail PostingError.opposite_sign(id, number)
    }

    if not seen.add((row.payment, row.document)) { fail PostingError.repeated(id, number) }
    if not is_part_of(row.amount, left_open[row.document]) {
      fail PostingError.exceeds_document(id, number)
    }

    left_open[row.document] -= row.amount
    left_over[row.payment] -= row.amount
  }

  // A credit note may come after the invoice that needs it, so only a payment's total counts.
  for at, payment in books.payments {
    if left_over[at] < 0 { fail PostingError.exceeds_payment(payment.id) }
    if left_over[at] > payment.amount { fail PostingError.below_zero(payment.id) }
  }

  Postings { books, rows, left_open, left_over }
}

fn is_part_of(part: Money, whole: Money) -> Bool { 0 <= part <= whole or whole <= part <= 0 }

// Returns each document that has anything left, at that amount.
pub fn Postings.documents_left(self) -> List<Document> {
  claim every customer: Text {
    invoiced(result, customer)
      == invoiced(@books.documents, customer)
        - off_documents(@books, @rows, customer, @left_open.size)
  }

  var left = List<Document>()
  for at, document in @books.documents {
    invariant every customer: Text {
      invoiced(left, customer)
        == invoiced(@books.documents[..at], customer) - off_documents(@books, @rows, customer, at)
    }

    if @left_open[at] != 0 { left.push(Document { ..document, amount: @left_open[at] }) }
  }

  left
}

// Returns each payment that has anything left, at that amount.
pub fn Postings.payments_left(self) -> List<Payment> {
  claim every customer: Text {
    received(result, customer)
      == received(@books.payments, customer)
        - off_payments(@books, @rows, customer, @left_over.size)
  }

  var left = List<Payment>()
  for at, payment in @books.payments {
    invariant every customer: Text {
      received(left, customer)
        == received(@books.payments[..at], customer) - off_payments(@books, @rows, customer, at)
    }

    if @left_over[at] != 0 { left.push(Payment { ..payment, amount: @left_over[at] }) }
  }

  left
}

// What's carried forward leaves each customer owing just what they did.
pub proof fn no_cent_is_made_or_lost(postings: Postings, customer: Text) {
  claim invoiced(postings.documents_left(), customer) - received(postings.payments_left(), customer)
    == invoiced(postings.books.documents, customer) - received(postings.books.payments, customer)
}

spec fn invoiced(documents: [Document], customer: Str) -> Int {
  documents.sum(document => if document.customer == customer { document.amount.units } else { 0 })
}

spec fn received(payments: [Payment], customer: Str) -> Int {
  payments.sum(payment => if payment.customer == customer { payment.amount.units } else { 0 })
}

// What the rows take from those of the first `count` documents that are the customer's.
spec fn off_documents(books: Books, rows: [Posting], customer: Str, count: Int) -> Int {
  rows.sum(row => {
    is_theirs =
      books.documents.get(row.document) is some(document) and document.customer == customer
    if is_theirs and row.document < count { row.amount.units } else { 0 }
  })
}

// The same, of the first `count` payments.
spec fn off_payments(books: Books, rows: [Posting], customer: Str, count: Int) -> Int {
  rows.sum(row => {
    is_theirs = books.payments.get(row.payment) is some(payment) and payment.customer == customer
    if is_theirs and row.payment < count { row.amount.units } else { 0 }
  })
}
