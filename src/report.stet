// Lays out the results for a bookkeeper to read.
import unicode { Align }
import ./account { Candidate, Pool }
import ./books { Books, Money }
import ./customers
import ./decisions { Decisions }
import ./old_module { OldMatches }
import ./postings { Posting }
import ./reconcile { Reconciliation }
import ./references { Reference }

type Row = List<Text>

const payment_columns: [Align] = [:left, :left, :left, :right]

pub fn decided(decisions: Decisions) -> Text {
  books = decisions.postings.books
  by_payment = decisions.postings.rows.group_by(row => row.payment)
  var rows = List<Row>()
  for at, left_over in decisions.postings.left_over {
    if not decisions.is_decided[at] { continue }

    var text = signed_sum((by_payment.get(at) else []).map(row => term_for_part(books, row)))
    if left_over > 0 { text += ", {money(left_over)} left over" }
    rows.push(payment_row(books, at, [text]))
  }

  section("Decided", rows)
}

pub fn matches(reconciled: Reconciliation) -> Text {
  books = reconciled.ledger.books
  var matched = List<Row>(), set_aside = List<Row>(), unexplained = List<Row>()
  for at, verdict in reconciled.verdicts {
    settled = sum_of(books, reconciled.ledger.settled[at])
    match verdict {
      :certain => matched.push(payment_row(books, at, [settled]))
      :uncertain(alternative, ending) => {
        set_aside.push(payment_row(books, at, ["uncertain", settled]))
        set_aside.push(["", "", "", "", "or", sum_of(books, alternative)])
        if ending is :cut_short {
          warning = "(the search stopped early, so there may be a better match)"
          set_aside.push(["", "", "", "", "", warning])
        }
      }
      :unconfirmed => set_aside.push(payment_row(books, at, ["unconfirmed", settled]))
      :unexplained(reason) => unexplained.push(payment_row(books, at, [reason.text]))
    }
  }

  var text = section("Matched", matched) + section("Set aside", set_aside)
  if reconciled.verdicts.has(:unconfirmed) {
    text += "Unconfirmed means that there were too many combinations to try them all.\n\n"
  }

  text + section("Unexplained", unexplained)
}

// `reconciled` and `old_way` only have the payments that aren't decided.
pub fn comparison(decisions: Decisions, reconciled: Reconciliation, old_way: OldMatches) -> Text {
  var differences = List<Row>()
  books = reconciled.ledger.books
  for at, documents in old_way.ledger.settled {
    if documents != reconciled.ledger.settled[at] {
      differences.push(payment_row(books, at, [sum_of(books, documents)]))
    }
  }

  before = tally(books, at => old_way.ledger.is_matched(at))
  after = tally(books, at => reconciled.ledger.is_matched(at))
  certain = tally(books, at => reconciled.verdicts[at] is :certain)
  received = tally(decisions.postings.books, _ => true)
  by_hand = tally(decisions.postings.books, at => decisions.is_decided[at])
  var rows: List<Row> = [["Comparison", "payments", "money"], received.row("Received")]
  if by_hand.payments > 0 { rows.push(by_hand.row("Decided")) }
  rows += [
    before.row("Explained by the old module"),
    after.row("Explained by this version"),
    certain.row("  certain"),
    after.minus(certain).row("  set aside"),
    after.minus(before).row("Gain"),
  ]

  var text = section("What the old module chose instead", differences)
  text += unicode.format_table(rows, [:left, :right, :right])
  if old_way.refused > 0 {
    count = old_way.refused.with_noun("match", "matches")
    text += "Not counted: {count} by the old module that broke a rule.\n"
  }

  text
}

// Lists what each payment could be by itself, before any choice is made among the payments.
pub fn candidates(books: Books, references: [Reference], steps: Int) -> Text {
  var text = ""
  for customer in customers.all(books, references) {
    account = customer.account(books)
    for at in customer.payments {
      listed = account.candidates(books.payments[at], references[at], steps)
      var rows: List<Row> =
        listed.list.map(candidate => ["", choices_in(books, account.pools, candidate)])
      if not listed.is_complete { rows.push(["", "(there may be more)"]) }
      if rows.is_empty() { rows.push(["", "(none)"]) }
      text += unicode.format_table([payment_row(books, at, [])], payment_columns)
      text += unicode.format_table(rows, [])
    }
  }

  text
}

// Writes a candidate as in "INV-1 + 2 of (INV-2, INV-3, INV-4) - CN-1".
fn choices_in(books: Books, pools: [Pool], candidate: Candidate) -> Text {
  signed_sum(candidate.flat_map(demand => {
    terms = pools[demand.pool][..demand.limit].map(at => term_for(books, at))
    if demand.count == demand.limit { return terms }
    [Term { ..terms[0], text: "{demand.count} of ({terms.map(term => term.text).join(", ")})" }]
  }))
}

data Tally { payments: Int = 0, amount: Money = 0 }

fn tally(books: Books, is_counted: fn(Size) -> Bool) -> Tally {
  var total = Tally {}
  for at, payment in books.payments {
    if is_counted(at) {
      total.payments += 1
      total.amount += payment.amount
    }
  }

  total
}

fn Tally.minus(self, other: Tally) -> Tally {
  Tally { payments: @payments - other.payments, amount: @amount - other.amount }
}

fn Tally.row(self, title: Str) -> Row { [title, @payments.with_commas(), money(@amount)] }

fn section(title: Str, rows: [Row]) -> Text {
  if rows.is_empty() { "" } else { "{title}\n{unicode.format_table(rows, payment_columns)}\n" }
}

fn payment_row(books: Books, at: Size, details: [Text]) -> Row {
  payment = books.payments[at]
  row: Row = [payment.id, "{payment.date}", payment.customer, money(payment.amount)]
  row + details
}

fn money(amount: Money) -> Text { amount.text().with_commas() }

// Writes documents as in "INV-1 + INV-2 - CN-1".
fn sum_of(books: Books, positions: [Size]) -> Text {
  signed_sum(positions.map(at => term_for(books, at)))
}

data Term { text: Text, is_credit: Bool }

fn term_for(books: Books, at: Size) -> Term {
  Term { text: books.documents[at].number, is_credit: books.documents[at].amount < 0 }
}

// Writes "INV-2 (40.00)" for a posting that takes only part of its document.
fn term_for_part(books: Books, row: Posting) -> Term {
  whole = term_for(books, row.document)
  if row.amount == books.documents[row.document].amount { return whole }
  Term { ..whole, text: "{whole.text} ({money(row.amount.abs())})" }
}

fn signed_sum(terms: [Term]) -> Text {
  if terms.is_empty() { return "no match" }

  var text = ""
  for i, term in terms.sorted_by(each => each.is_credit) {
    if i > 0 {
      text += if term.is_credit { " - " } else { " + " }
    }

    text += term.text
  }

  text
}
