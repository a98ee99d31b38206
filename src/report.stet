// Lays out the results for a bookkeeper to read.
import unicode { Align }
import ./books { Books, Money }
import ./old_module { OldMatches }
import ./reconcile { Reconciliation }

type Row = List<Text>

const payment_columns: [Align] = [:left, :left, :left, :right]

pub fn matches(month: Reconciliation) -> Text {
  books = month.ledger.books
  var matched = List<Row>(), set_aside = List<Row>(), unexplained = List<Row>()
  for at, verdict in month.verdicts {
    settled = sum_of(books, month.ledger.settled[at])
    match verdict {
      :certain => matched.push(payment_row(books, at, [settled]))
      :uncertain(alternative) => {
        set_aside.push(payment_row(books, at, ["uncertain", settled]))
        set_aside.push(["", "", "", "", "or", sum_of(books, alternative)])
      }
      :unconfirmed => set_aside.push(payment_row(books, at, ["unconfirmed", settled]))
      :unexplained(reason) => unexplained.push(payment_row(books, at, [reason.text]))
    }
  }

  var text = section("Matched", matched) + section("Set aside", set_aside)
  if month.verdicts.has(:unconfirmed) {
    text += "Unconfirmed means that there were too many combinations to try them all.\n\n"
  }

  text + section("Unexplained", unexplained)
}

pub fn comparison(month: Reconciliation, old_way: OldMatches) -> Text {
  var differences = List<Row>()
  books = month.ledger.books
  for at, documents in old_way.ledger.settled {
    if documents != month.ledger.settled[at] {
      differences.push(payment_row(books, at, [sum_of(books, documents)]))
    }
  }

  before = tally(books, at => old_way.ledger.is_matched(at))
  after = tally(books, at => month.ledger.is_matched(at))
  certain = tally(books, at => month.verdicts[at] is :certain)
  rows: List<Row> = [
    ["Comparison", "payments", "money"],
    tally(books, _ => true).row("Received"),
    before.row("Explained by the old module"),
    after.row("Explained by this version"),
    certain.row("  certain"),
    after.minus(certain).row("  set aside"),
    after.minus(before).row("Gain"),
  ]

  var text = section("What the old module chose instead", differences)
  text += unicode.format_table(rows, [:left, :right, :right])
  if old_way.refused > 0 {
    count = old_way.refused.with_noun("match", "matches")
    text += "Not counted: {count} by the old module that broke a rule.\n"
  }

  text
}

data Tally { payments: Int = 0, amount: Money = 0 }

fn tally(books: Books, is_counted: fn(Size) -> Bool) -> Tally {
  var total = Tally {}
  for at, payment in books.payments {
    if is_counted(at) {
      total.payments += 1
      total.amount += payment.amount
    }
  }

  total
}

fn Tally.minus(self, other: Tally) -> Tally {
  Tally { payments: @payments - other.payments, amount: @amount - other.amount }
}

fn Tally.row(self, title: Str) -> Row { [title, @payments.with_commas(), money(@amount)] }

fn section(title: Str, rows: [Row]) -> Text {
  if rows.is_empty() { "" } else { "{title}\n{unicode.format_table(rows, payment_columns)}\n" }
}

fn payment_row(books: Books, at: Size, details: [Text]) -> Row {
  payment = books.payments[at]
  row: Row = [payment.id, "{payment.date}", payment.customer, money(payment.amount)]
  row + details
}

fn money(amount: Money) -> Text { amount.text().with_commas() }

// Writes documents as in "INV-1 + INV-2 - CN-1".
fn sum_of(books: Books, positions: [Size]) -> Text {
  if positions.is_empty() { return "no match" }

  var text = ""
  for document in positions.map(at => books.documents[at]).sorted_by(each => each.amount < 0) {
    if not text.is_empty() {
      text += if document.amount < 0 { " - " } else { " + " }
    }

    text += document.number
  }

  text
}
