import ./helpers { books_of }
import ./model

// Reads a sum such as "D1 + 1 of (D2, D3) - D4", and returns each set of documents that it could
// mean. Just the credit notes should be subtracted.
fn read_sum(books: Books, text: Str) -> List<List<Size>> {
  var sets: List<List<Size>> = [[]]
  for term in text.replace(" - ", " + -").split_text(" + ") {
    (first, choices) = term.trim_prefix("-").trim_suffix(")").cut_text(" of (")
    count = if choices is none { 1 } else { first.to_int() else panic("it's a count") }
    documents = (choices else first).split_text(", ").map(number => {
      Size(books.documents.find_where(each => each.number == number) else panic("it's a number"))
    })

    expect documents.all(at => (books.documents[at].amount < 0) == term.starts_with("-"))
    ways = model.subsets(documents).filter(way => way.size == count)
    expect not ways.is_empty()
    sets = sets.flat_map(set => ways.map(way => (set + way).sorted()))
  }

  sets
}

// Returns the indented lines below a payment's own.
fn lines_below(text: Str, id: Str) -> List<Text> {
  lines = text.lines()
  expect lines.count(line => line.starts_with("{id} ")) == 1
  var below = List<Text>(), is_wanted = false
  for line in lines {
    if not line.starts_with(" ") {
      is_wanted = line.starts_with("{id} ")
    } else if is_wanted {
      below.push(line.trim())
    }
  }

  below
}

test "the printed candidates are the model's, unless they say that there may be more" {
  var cut_short = 0
  for seed in 0..3000 {
    month = model.random_month(u64(seed))
    for steps in [seed % 13, 1_000_000] {
      text = candidates(month.books, month.named, steps)
      for payer, payment in month.books.payments {
        var lines = lines_below(text, payment.id)
        is_cut_short = lines.last() == "(there may be more)"
        expect not lines.is_empty()
        if is_cut_short or lines == ["(none)"] { _ = lines.pop() }

        printed = lines.flat_map(line => read_sum(month.books, line))
        if is_cut_short {
          expect steps < 13 and Set.of(printed).size == printed.size
          expect printed.all(documents => month.allows(payer, documents))
          cut_short += 1
        } else {
          expect printed.sorted() == month.candidates(payer).sorted()
        }
      }
    }
  }

  expect cut_short > 500
}

test "a list of candidates that's cut short says so, even if it's empty" {
  month = books_of(
    ["A,Ash,2027-01-01,60", "B,Ash,2027-01-02,100", "C,Ash,2027-01-03,40", "D,Ash,2027-01-04,7"],
    ["P1,Ash,2027-01-10,100,", "P2,Ash,2027-01-11,107,"],
  )
  expect candidates(month, [[], []], 1) == """
    P1  2027-01-10  Ash  100.00
      B
      (there may be more)
    P2  2027-01-11  Ash  107.00
      (there may be more)

    """
}
