// What's posted when the month is closed, and what's only proposed.
import ./books { Books }
import ./decisions { Decisions }
import ./postings { Posting, Postings }
import ./reconcile { Reconciliation }

// `posted` has the decisions and the certain matches, and `proposals` has the matches that are set
// aside. Both refer to the books as they were given.
pub type Closing { pub readonly posted: Postings, pub readonly proposals: List<Posting> }
  claim postings.can_stand(@posted.books, @posted.rows + @proposals)

// `reconciled` has the matches for `decided.books_to_match()`.
pub fn Closing.new(decided: Decisions, reconciled: Reconciliation) -> Closing {
  claim result.posted.books == decided.postings.books

  // The decisions are all posted, and nothing else is but a certain match.
  claim result.posted.rows.first_items(decided.postings.rows.size) == decided.postings.rows
  claim every row in result.posted.rows[decided.postings.rows.size..] {
    any at, payment in decided.undecided() {
      row.payment == payment
        and reconciled.verdicts.get(at) is some(:certain)
        and reconciled.ledger.settled[at].has(row.document)
    }
  }

  // What a decided payment leaves over is neither posted nor proposed.
  claim every row in result.posted.rows[decided.postings.rows.size..] + result.proposals {
    decided.is_decided.get(row.payment) == false
  }

  var rows = copy decided.postings.rows, proposals = List<Posting>()
  for at, payment in decided.undecided() {
    matched = reconciled.ledger.settled[at].map(document => {
      Posting { payment, document, amount: reconciled.ledger.books.documents[document].amount }
    })

    match reconciled.verdicts[at] {
      :certain => rows += matched
      :uncertain(_, _) | :unconfirmed => proposals += matched
      :unexplained(_) => {}
    }
  }

  // The bookkeeper may go on to post every proposal.
  _ = checked(decided.postings.books, rows + proposals)
  Closing { posted: checked(decided.postings.books, rows), proposals }
}

// The decisions have passed this check already, so only a bug can make it panic.
fn checked(books: Books, rows: [Posting]) -> Postings {
  claim result.books == books and result.rows == rows

  Postings(books, rows) catch _ { panic("the matches don't fit what the decisions left") }
}
