import ./helpers { books_of }

// Lists the candidates for a payment that Ash makes on January 10. Document 4 is named by some
// payment of Ash's, and 6 is Elm's.
fn candidates_for(amount: Str, named: [Size]) -> List<Text> {
  books = books_of(
    [
      "A,Ash,2027-01-01,50",
      "B,Ash,2027-01-02,50",
      "C,Ash,2027-01-03,120",
      "CN,Ash,2027-01-10,-20",
      "NAMED,Ash,2027-01-11,7",
      "LATE,Ash,2027-01-11,50",
      "E,Elm,2027-01-12,100",
    ],
    ["P,Ash,2027-01-10,{amount},"],
  )
  account = Account(books, [0, 1, 2, 3, 4, 5], Set.of<Size>([4]))
  account.candidates(books.payments[0], Reference { named }, 1000).list.map(candidate => {
    candidate
      .map(demand => {
        pool = account.pools[demand.pool][..demand.limit]
        "{demand.count} of {pool.map(at => books.documents[at].number).join("/")}"
      })
      .join(", ")
  })
}

test "candidates include credit notes, and don't choose among equal invoices" {
  expect candidates_for("100", []) == ["1 of C, 1 of CN", "2 of A/B"]
}

test "an invoice from after the payment is only a candidate if the reference names it" {
  expect candidates_for("150", []) == ["1 of A/B, 1 of C, 1 of CN"]
  expect candidates_for("7", [4]) == ["1 of NAMED"]
}

test "every candidate has what the reference names" {
  expect candidates_for("57", [4]) == ["1 of A/B, 1 of NAMED"]
  expect candidates_for("50", [4]).is_empty()
}

test "a reference to another customer's invoice leaves no candidates" {
  expect candidates_for("100", [6]).is_empty()
}
