import ./findings { Effort }
import ./helpers { books_of, by_amounts_alone, few_steps }
import ./ledger { Ledger }
import ./model

// Reads a sum such as "D1 + 1 of (D2, D3) - D4", and returns each set of documents that it could
// mean. Just the credit notes should be subtracted.
fn read_sum(books: Books, text: Str) -> List<List<Size>> {
  var sets: List<List<Size>> = [[]]
  for term in text.replace(" - ", " + -").split_text(" + ") {
    (first, choices) = term.trim_prefix("-").trim_suffix(")").cut_text(" of (")
    count = if choices is none { 1 } else { first.to_int() else panic("it's a count") }
    documents = (choices else first).split_text(", ").map(number => {
      Size(books.documents.find_where(each => each.number == number) else panic("it's a number"))
    })

    expect documents.all(at => (books.documents[at].amount < 0) == term.starts_with("-"))
    ways = model.subsets(documents).filter(way => way.size == count)
    expect not ways.is_empty()
    sets = sets.flat_map(set => ways.map(way => (set + way).sorted()))
  }

  sets
}

// Returns the indented lines below a payment's own.
fn lines_below(text: Str, id: Str) -> List<Text> {
  lines = text.lines()
  expect lines.count(line => line.starts_with("{id} ")) == 1
  var below = List<Text>(), is_wanted = false
  for line in lines {
    if not line.starts_with(" ") {
      is_wanted = line.starts_with("{id} ")
    } else if is_wanted {
      below.push(line.trim())
    }
  }

  below
}

test "the printed candidates are the model's, unless they say that there may be more" {
  var cut_short = 0
  for seed in 0..3000 {
    month = model.random_month(u64(seed))
    for steps in [seed % 13, 1_000_000] {
      text = candidates(month.books, month.references, steps)
      for payer, payment in month.books.payments {
        var lines = lines_below(text, payment.id)
        is_cut_short = lines.last() == "(there may be more)"
        expect not lines.is_empty()
        if is_cut_short or lines == ["(none)"] { _ = lines.pop() }

        printed = lines.flat_map(line => read_sum(month.books, line))
        if is_cut_short {
          expect steps < 13 and Set.of(printed).size == printed.size
          expect printed.all(documents => month.allows(payer, documents))
          cut_short += 1
        } else {
          expect printed.sorted() == month.candidates(payer).sorted()
        }
      }
    }
  }

  expect cut_short > 500
}

test "a list of candidates that's cut short says so, even if it's empty" {
  books = books_of(
    ["A,Ash,2027-01-01,60", "B,Ash,2027-01-02,100", "C,Ash,2027-01-03,40", "D,Ash,2027-01-04,7"],
    ["P1,Ash,2027-01-10,100,", "P2,Ash,2027-01-11,107,"],
  )
  expect candidates(books, [Reference {}, Reference {}], 1) == """
    P1  2027-01-10  Ash  100.00
      B
      (there may be more)
    P2  2027-01-11  Ash  107.00
      (there may be more)

    """
}

// Returns the cells of each line in the section that begins with `title`.
fn rows_under(text: Str, title: Str) -> List<Row> {
  block = text.split_text("\n\n").first_where(each => each.starts_with(title)) else return []
  block.lines()[1..].map(line => {
    line.split_text("  ").map(cell => "{cell.trim()}").filter(cell => not cell.is_empty())
  })
}

fn read_match(books: Books, text: Str) -> List<Size> {
  if text == "no match" { return [] }
  [documents] = read_sum(books, text) else panic("a match leaves no choice")
  documents
}

test "each payment is printed once, with its own verdict, match and alternative" {
  for seed in 0..2000 {
    month = model.random_month(u64(seed))
    effort = few_steps(seed)
    found = Reconciliation(month.books, month.references, month.blind_plan(), effort)
    text = matches(found)
    matched = rows_under(text, "Matched")
    set_aside = rows_under(text, "Set aside")
    unexplained = rows_under(text, "Unexplained")
    expect matched.size + set_aside.size + unexplained.size
      == found.verdicts.size
        + found.verdicts.count(verdict => verdict is :uncertain(_, _))
        + found.verdicts.count(verdict => verdict is :uncertain(_, :cut_short))
    expect text.contains("\nUnconfirmed means") == found.verdicts.has(:unconfirmed)

    for at, payment in month.books.payments {
      verdict = found.verdicts[at]
      rows = match verdict {
        :certain => matched
        :uncertain(_, _) | :unconfirmed => set_aside
        :unexplained(_) => unexplained
      }

      line = rows.find_where(row => row[0] == payment.id) else panic("it's in its section")
      row = rows[line]
      expect row[1..4] == ["{payment.date}", "{payment.customer}", "{payment.amount}"]
      match verdict {
        :certain => expect row.size == 5
        :uncertain(other, ending) => {
          expect (lines_below(text, payment.id).has(stopped_early)) == (ending is :cut_short)
          expect row[4] == "uncertain" and rows[line + 1][0] == "or"
          expect read_match(month.books, rows[line + 1][1]) == other
        }
        :unconfirmed => expect row[4] == "unconfirmed"
        :unexplained(reason) => {
          expect row[4] == reason.text
          continue
        }
      }

      expect read_match(month.books, row[row.size - 1]) == found.ledger.settled[at]
    }
  }
}

// The comparison's row for the payments that count once, less those that count as -1.
fn expected_row(title: Str, books: Books, weight: fn(Int) -> Int) -> Row {
  var count = 0, amount: Money = 0
  for at, payment in books.payments {
    count += weight(at)
    amount += payment.amount * weight(at)
  }

  [title, "{count}", "{amount}"]
}

test "the comparison counts each version's matches, and lists where they differ" {
  for seed in 0..2000 {
    month = model.random_month(u64(seed))
    old_plan = month.blind_plan()
    var ledger = Ledger(month.books)
    for at, documents in old_plan { expect documents.is_empty() or ledger.settle(at, documents) }

    effort = few_steps(seed)
    found = Reconciliation(month.books, month.references, old_plan, effort)
    text = comparison(Decisions(month.books, []), found, OldMatches { ledger, refused: 0 })
    before = old_plan.map(documents => min(documents.size, 1))
    after = found.ledger.settled.map(documents => min(documents.size, 1))
    certain = found.verdicts.map(verdict => if verdict is :certain { 1 } else { 0 })
    expect rows_under(text, "Comparison") == [
      expected_row("Received", month.books, _ => 1),
      expected_row("Explained by the old module", month.books, at => before[at]),
      expected_row("Explained by this version", month.books, at => after[at]),
      expected_row("certain", month.books, at => certain[at]),
      expected_row("set aside", month.books, at => after[at] - certain[at]),
      expected_row("Gain", month.books, at => after[at] - before[at]),
    ]

    differences = rows_under(text, "What the old module chose instead")
    for at, payment in month.books.payments {
      shown =
        differences.filter(row => row[0] == payment.id).map(row => read_match(month.books, row[4]))
      if old_plan[at] == found.ledger.settled[at] {
        expect shown.is_empty()
      } else {
        expect shown == [old_plan[at]]
      }
    }
  }
}

const stopped_early = "(the search stopped early, so there may be a better match)"

test "a tie from a search that was cut short says so" {
  // The search stops before it lists A + B + D for P2, which is worth more than either match for
  // P1.
  books = books_of(
    ["A,Ash,2027-01-01,100", "B,Ash,2027-01-02,100", "C,Ash,2027-01-03,7", "D,Ash,2027-01-04,3"],
    ["P1,Ash,2027-01-10,100,", "P2,Ash,2027-01-11,203,"],
  )
  effort = Effort { listing_steps: 1, choosing_steps: 1000 }
  text = matches(by_amounts_alone(books, effort))
  expect lines_below(text, "P1") == ["or           B", stopped_early]
}

test "unless the report says that a search stopped, all that it shows is from some best plan" {
  var warned = 0, trusted = 0
  for seed in 0..3000 {
    month = model.random_month(u64(seed))
    effort = few_steps(seed)
    found = Reconciliation(month.books, month.references, month.blind_plan(), effort)
    text = matches(found)
    best = month.best_plans()
    for at, payment in month.books.payments {
      if found.verdicts[at] is :unconfirmed { continue }

      var shown: List<List<Size>> = [found.ledger.settled[at]]
      below = lines_below(text, payment.id)
      if below.has(stopped_early) {
        warned += 1
        continue
      }

      for line in below {
        shown.push(read_match(month.books, line.trim_prefix("or").trim()))
        trusted += 1
      }

      expect shown.all(documents => best.any(plan => plan[at] == documents))
    }
  }

  expect warned > 100 and trusted > 100
}

fn amounts_in(books: Books, plan: model.Plan) -> List<List<Int>> {
  plan.map(documents => documents.map(at => books.documents[at].amount.units).sorted())
}

test "however early a search stops, a known match that no other payment needs isn't overlooked" {
  set_time_limit(120s)
  var rivals = 0
  for seed in 0..3000 {
    month = model.random_month(u64(seed))
    plans = month.plans()
    old_plan = plans[seed % plans.size]
    effort = few_steps(seed)
    found = Reconciliation(month.books, month.references, old_plan, effort)
    shown = found.ledger.settled
    listed = candidates(month.books, month.references, effort.listing_steps)

    // These only exchange documents for others of the same amounts.
    twins = plans.filter(plan => amounts_in(month.books, plan) == amounts_in(month.books, shown))
    for payer, payment in month.books.payments {
      known = lines_below(listed, payment.id)
        .filter(line => not line.starts_with("("))
        .flat_map(line => read_sum(month.books, line))
      free = (known + [old_plan[payer]]).filter(documents => {
        documents.all(at => (found.ledger.settled_by[at] else payer) == payer)
      })

      for documents in free + twins.map(plan => plan[payer]) {
        if documents.is_empty() or documents == shown[payer] { continue }
        expect not shown[payer].is_empty() and found.verdicts[payer] is :uncertain(_, _)
        rivals += 1
      }
    }
  }

  expect rivals > 500
}
