import ./findings { Effort, usual_effort }
import ./helpers { books_of, by_amounts_alone, decisions_of, no_steps }

fn closed(
  documents: [Text],
  payments: [Text],
  rows: [Text],
  effort: Effort = usual_effort,
) -> Closing {
  decided = decisions_of(books_of(documents, payments), rows)
  Closing(decided, by_amounts_alone(decided.books_to_match(), effort))
}

test "a certain match is posted after a decision, for what that left" {
  closing = closed(
    ["A,Ash,2027-01-01,100", "B,Ash,2027-01-02,7"],
    ["P1,Ash,2027-01-10,45,", "P2,Ash,2027-01-11,60,", "P3,Ash,2027-01-12,1,"],
    ["P1,A,40"],
  )
  expect closing.proposals.is_empty()
    and closing.posted.rows == [
      Posting { payment: 0, document: 0, amount: 40 },
      Posting { payment: 1, document: 0, amount: 60 },
    ]
  expect closing.posted.left_open == [0, 7] and closing.posted.left_over == [5, 0, 1]
}

test "an invoice that's paid twice is proposed once, and isn't posted" {
  closing = closed(["A,Ash,2027-01-01,85"], ["P1,Ash,2027-01-10,85,", "P2,Ash,2027-01-11,85,"], [])
  expect closing.posted.rows.is_empty()
  expect closing.proposals == [Posting { payment: 0, document: 0, amount: 85 }]
}

test "an unconfirmed match is proposed, and isn't posted" {
  closing = closed(["A,Ash,2027-01-01,85"], ["P1,Ash,2027-01-10,85,"], [], no_steps)
  expect closing.posted.rows.is_empty()
  expect closing.proposals == [Posting { payment: 0, document: 0, amount: 85 }]
}
