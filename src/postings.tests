import ./helpers { books_of }

// Each row is the positions of a payment and a document, and an amount.
fn posted(rows: [(Size, Size, Money)]) -> Postings {
  books = books_of(
    [
      "A,Ash,2027-01-01,100", "B,Ash,2027-01-02,50", "CN,Ash,2027-01-03,-20",
      "E,Elm,2027-01-04,100", "NIL,Ash,2027-01-05,0",
    ],
    ["P1,Ash,2027-01-10,90,", "P2,Ash,2027-01-11,70,"],
  )
  Postings(books, rows.map(((payment, document, amount)) => Posting { payment, document, amount }))
}

test "what's posted comes off both the document and the payment" {
  postings = posted([(0, 0, 40), (0, 1, 50), (0, 2, -5), (1, 0, 60)])
  expect postings.left_open == [0, 0, -15, 100, 0] and postings.left_over == [5, 10]
}

test "a payment may go over its amount until a credit note brings it back" {
  expect posted([(0, 0, 100), (0, 2, -10)]).left_over == [0, 70]
  expect posted([(0, 2, -20), (0, 0, 20)]).left_over == [90, 70]
}

test "a posting of zero takes nothing" {
  expect posted([(0, each(0, 2, 4), 0)]).left_open == [100, 50, -20, 100, 0]
}

test "a posting is to the payer's own document, with its sign, and only once" {
  expect posted([(0, 3, 10)]) fails :other_customer("P1", "E")
  expect posted([(0, 0, 10), (0, 1, -0.01)]) fails :opposite_sign("P1", "B")
  expect posted([(0, 2, 0.01)]) fails :opposite_sign("P1", "CN")
  expect posted([(1, 0, 10), (1, 1, 10), (1, 0, 10)]) fails :repeated("P2", "A")
}

test "postings can't take a cent more than a document has" {
  expect posted([(0, 0, 50), (1, 0, 50.01)]) fails :exceeds_document("P2", "A")
  expect posted([(0, 2, -20), (1, 2, -0.01)]) fails :exceeds_document("P2", "CN")
  expect posted([(0, 4, each(0.01, -0.01))]) fails :exceeds_document("P1", "NIL")
}

test "a payment's postings add up to no more than it, and no less than zero" {
  expect posted([(1, 0, 20.01), (1, 1, 50)]) fails :exceeds_payment("P2")
  expect posted([(1, 0, 19.99), (1, 2, -20)]) fails :below_zero("P2")
}

test "the largest amounts are refused, and don't overflow" {
  expect posted([(0, 0, Money.units(Int.max_value()))]) fails :exceeds_document("P1", "A")
  expect posted([(0, 2, Money.units(Int.min_value()))]) fails :exceeds_document("P1", "CN")
}

test "only what has something left is carried forward, at that amount" {
  postings = posted([(0, 0, 45), (0, 1, 50), (0, 2, -5), (1, 0, 54.99)])
  expect postings.documents_left().map(document => "{document.number} {document.amount}")
    == ["A 0.01", "CN -15.00", "E 100.00"]
  expect postings.payments_left().map(payment => "{payment.id} {payment.amount}") == ["P2 15.01"]
}
