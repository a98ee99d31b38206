// Lays out the results for a bookkeeper to read.
import unicode { Align }
import ./books { Books, Money }
import ./reconcile { Reconciliation }

type Row = List<Text>

const payment_columns: [Align] = [:left, :left, :left, :right]

pub fn matches(month: Reconciliation) -> Text {
  books = month.ledger.books
  var matched = List<Row>(), set_aside = List<Row>(), unexplained = List<Row>()
  for at, verdict in month.verdicts {
    settled = sum_of(books, month.ledger.settled[at])
    match verdict {
      :certain => matched.push(payment_row(books, at, [settled]))
      :uncertain(alternative) => {
        set_aside.push(payment_row(books, at, ["uncertain", settled]))
        set_aside.push(["", "", "", "", "or", sum_of(books, alternative)])
      }
      :unconfirmed => set_aside.push(payment_row(books, at, ["unconfirmed", settled]))
      :unexplained(reason) => unexplained.push(payment_row(books, at, [reason.text]))
    }
  }

  var text = section("Matched", matched) + section("Set aside", set_aside)
  if month.verdicts.has(:unconfirmed) {
    text += "Unconfirmed means that there were too many combinations to try them all.\n\n"
  }

  text + section("Unexplained", unexplained)
}

fn section(title: Str, rows: [Row]) -> Text {
  if rows.is_empty() { "" } else { "{title}\n{unicode.format_table(rows, payment_columns)}\n" }
}

fn payment_row(books: Books, at: Size, details: [Text]) -> Row {
  payment = books.payments[at]
  row: Row = [payment.id, "{payment.date}", payment.customer, money(payment.amount)]
  row + details
}

fn money(amount: Money) -> Text { amount.text().with_commas() }

// Writes documents as in "INV-1 + INV-2 - CN-1".
fn sum_of(books: Books, positions: [Size]) -> Text {
  if positions.is_empty() { return "no match" }

  var text = ""
  for document in positions.map(at => books.documents[at]).sorted_by(each => each.amount < 0) {
    if not text.is_empty() {
      text += if document.amount < 0 { " - " } else { " + " }
    }

    text += document.number
  }

  text
}
