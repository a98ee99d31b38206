import random
import ./helpers { books_of }

// The reader is left to know a credit note by its letters.
fn read_all(references: [Text], numbers: [Text]) -> List<List<Text>> {
  OldModule.read_references(references, numbers, [])
}

fn read(reference: Str) -> Text {
  numbers: List<Text> = [
    "INV-1041", "INV-1042", "INV-2027", "INV-7", "CN-7", "2026/015", "88", "A-500", "B-500",
  ]
  read_all([reference], numbers)[0].join(" ")
}

test "a number is read however it's punctuated" {
  expect read(each("INV-1041", "inv1041", "Inv. 01041, thanks", "ASH INV 1041 INV 1041"))
    == "INV-1041"
  expect read("inv 7 less cn7") == "INV-7 CN-7"
  expect read("2026-15") == "2026/015"
}

test "digits alone name an invoice" {
  expect read(each("1041 1042", "INV-1041/1042", "invoices 1041 and 1042")) == "INV-1041 INV-1042"
  expect read("invoice 88") == "88"
}

test "dates, amounts, orders and unclear digits name nothing" {
  expect read(
    each(
      "",
      "January 2027",
      "2027-01-09",
      "9/1/2027",
      "01/2027",
      "1041.00",
      "order 1041",
      "88",
      "invoice 500",
      "INV-10410",
    )
  ) == ""
}

test "part of a date isn't a number, but a number may look like a date" {
  expect read_all(["paid 2026-12-14", "2026-12-15"], ["2026/012", "2026-12-15"])
    == [[], ["2026-12-15"]]
}

fn one_payment() -> Books {
  books_of(["A-1,Ash,2027-01-01,1", "A-2,Ash,2027-01-02,1"], ["P1,Ash,2027-01-05,2,a2 a1"])
}

test "what a reference names is given by position, once each" {
  expect named_documents(one_payment()) == [[0, 1]]
  OldModule.read_references.answer_next([["A-2", "A-2"]])
  expect named_documents(one_payment()) == [[1]]
}

test "a reading that doesn't fit the books is refused" {
  OldModule.read_references.answer_next([["A-3"]])
  expect named_documents(one_payment()) fails :unknown_number("A-3")
  OldModule.read_references.answer_next([])
  expect named_documents(one_payment()) fails :wrong_count
}

test "the old module's oldest-first choice strands a later payment" {
  old_way = old_matches(
    books_of(
      ["A,Ash,2027-01-01,60", "B,Ash,2027-01-02,40", "C,Ash,2027-01-03,100"],
      ["P1,Ash,2027-01-10,100,", "P2,Ash,2027-01-11,60,"],
    )
  )
  expect old_way.ledger.settled == [[0, 1], []] and old_way.refused == 0
}

test "the old module follows a reference, backs up if it must, and looks for no credit notes" {
  old_way = old_matches(
    books_of(
      [
        "A-1,Ash,2027-01-01,10.10", "A-2,Ash,2027-01-02,7", "A-3,Ash,2027-01-03,5",
        "A-4,Ash,2027-01-04,10.10", "C-1,Ash,2027-01-05,-1",
      ],
      ["P1,Ash,2027-01-10,10.10,A-4", "P2,Ash,2027-01-11,12,", "P3,Ash,2027-01-12,9.10,"],
    )
  )
  expect old_way.ledger.settled == [[3], [1, 2], []]
}

test "the old module matches only what's left open, but reads references against every number" {
  var books = one_payment()
  books.reduce(0, 0)
  books.reduce(1, 0.25)
  _ = old_matches(books)
  expect OldModule.match_payments.calls[0].args.documents == books.documents[1..]
  expect named_documents(books) == [[0, 1]]
}

test "an old match that breaks a rule doesn't count" {
  numbers: List<Text> = each(["A-1"], ["A-1", "A-1"])
  OldModule.match_payments.answer_next([numbers])
  old_way = old_matches(one_payment())
  expect old_way.ledger.settled == [[]] and old_way.refused == 1
}

test "a number that isn't open doesn't name another with the same last digits" {
  expect read(each("INV-2025-015", "2025/015")) == ""
  expect read_all(["INV-31"], ["INV-40", "CN-31"]) == [[]]
}

// Ways to number invoices and credit notes, with # for a count. A business may have two at once.
const series: List<(Text, Text)> = [
  ("INV-#", "CN-#"),
  ("INV#", "CR#"),
  ("INV-2025-#", "INV-2026-#"),
  ("INV-2026-#", "CN-2026-#"),
  ("2025/#", "2026/#"),
  ("25-#", "26-#"),
  ("A-#", "B-#"),
  ("FV #/2025", "FV #/2026"),
  ("R #/11/2026", "R #/12/2026"),
  ("INV-2026-11-#", "INV-2026-12-#"),
  ("F25.#", "F 26.#"),
]

// Returns a few numbers from each of two series that share their counts.
fn random_series(edit rng: random.Rng, forms: (Text, Text)) -> List<Text> {
  counts = [1 + rng.below(12), 13 + rng.below(87), 100 + rng.below(1900)]
  counts.flat_map(count => [forms.0, forms.1].map(form => form.replace("#", "{count}")))
}

fn about_half_of(edit rng: random.Rng, numbers: [Text]) -> List<Text> {
  numbers.filter(_ => rng.below(2) == 0)
}

test "a reference names just the open numbers that it spells out" (seed: u64) {
  var rng = random.new(seed)
  separator = each(" ", ", ", " and ")
  for forms in series {
    all = random_series(edit rng, forms)
    open = about_half_of(edit rng, all)
    quoted = all.filter(_ => rng.below(3) == 0)
    reference = quoted.join(separator)
    expect read_all([reference], open) == [quoted.filter(one => open.has(one))]
  }
}

test "the end of a number that isn't open doesn't begin another" {
  expect read_all(["25-26 26-150"], ["26-26", "26-150"]) == [["26-150"]]
}

test "a list may shorten its later numbers, and keeps to invoices or to credit notes" {
  numbers: List<Text> = ["INV-101", "CN-102", "2026/103", "2026/104"]
  expect read_all(
    ["invoices 100/101/102", "CN-100/101/102", "101 less 102", "2026/103/104", "inv 103, 104"],
    numbers,
  )
    == [
      ["INV-101"],
      ["CN-102"],
      ["INV-101", "CN-102"],
      ["2026/103", "2026/104"],
      ["2026/103", "2026/104"],
    ]
}

test "a number is read even if part of it looks like a date" {
  expect read_all(["FV 15/2026"], ["FV 15/2026", "FV 16/2026"]) == [["FV 15/2026"]]
}

test "the last three digits of an amount aren't a number" {
  expect read_all(["paid 1,250"], ["INV-250"]) == [[]]
}

// From 100,000 to 999,999, whole amounts are left out: "101,102" is just as likely two invoices.
test "what was paid, and when, adds nothing to what a reference names" (seed: u64) {
  var rng = random.new(seed)
  open: List<Text> = List.filled_by(2100, count => "INV-{count}")
  whole = if rng.below(2) == 0 { rng.below(100_000) } else { 1_000_000 + rng.below(99_000_000) }
  (day, month) = (1 + rng.below(28), 1 + rng.below(12))
  remarks: List<Text> = [
    "{whole}",
    whole.with_commas(),
    "{whole}.50",
    "{whole.with_commas()}.50",
    "{day}/{month}/2026",
    "{month}/2026",
    "2026-{month.zero_pad(2)}-{day.zero_pad(2)}",
  ]
  references: List<Text> = remarks.map(remark => "INV-1041 paid {remark}")
  expect read_all(references, open).all(named => named == ["INV-1041"])
}

test "a list of open invoices is read even if it looks like an amount" {
  expect read_all(["invoices 99,100"], ["INV-99", "INV-100"]) == [["INV-99", "INV-100"]]
}

// A customer may give a number in full, or just what follows its letters, or just its end.
fn ways_to_quote(number: Str) -> List<Text> {
  var ways: List<Text> = [number]
  for at in 1..number.size {
    if number[at].is_digit() and not number[at - 1].is_digit() { ways.push(number[at..]) }
  }

  ways
}

test "a word for \"number\" changes nothing after \"invoice\", and names nothing after others" (
  seed: u64,
) {
  var rng = random.new(seed)
  word = ["Invoice", "invoices", "INV", "Inv."][rng.below(4)]
  number_word = ["no", "No.", "NOS", "nr.", "number", "Numbers:"][rng.below(6)]
  for forms in series {
    open = about_half_of(edit rng, random_series(edit rng, forms))
    quotes = open.flat_map(number => ways_to_quote(number))
    expect read_all(quotes.map(quote => "{word} {number_word} {quote}"), open)
      == read_all(quotes.map(quote => "{word} {quote}"), open)
    expect read_all(quotes.map(quote => "Order {number_word} {quote}"), open)
      == read_all(quotes.map(quote => "Order {quote}"), open)
  }
}

test "a word for \"number\" is read if it's part of an open number" {
  expect read_all(["Invoice nr 12/2026", "inv no 7"], ["NR 12/2026", "INV-NO-7", "INV-7"])
    == [["NR 12/2026"], ["INV-NO-7"]]
}

// Returns the numbers that each of Ash's references names, in books with these rows.
fn named_among(documents: [Text], references: [Text]) -> List<List<Text>> {
  payments = List.filled_by(references.size, n => "P{n},Ash,2027-01-05,1,\"{references[n]}\"")
  books = books_of(documents, payments)
  named_documents(books).map(named => named.map(at => Text(books.documents[at].number)))
}

test "digits name the same invoices whichever credit notes share them, except after \"less\"" (
  seed: u64,
) {
  var rng = random.new(seed)
  counts = [1 + rng.below(99), 100 + rng.below(900), 1000 + rng.below(900)]
  form = ["#", "INV-#", "2026/#", "INV-2026-#"][rng.below(4)]
  invoices = counts.map(count => "{form.replace("#", "{count}")},Ash,2027-01-01,1")
  credit_notes = counts.flat_map(count => {
    ["CN-", "CR", "Credit 26/", "C-", "RET"]
      .filter(_ => rng.below(2) == 0)
      .map(start => "{start}{count},{["Ash", "Elm"][rng.below(2)]},2027-01-02,-1")
  })

  references = counts.flat_map(count => {
    ["#", "INV #", "Invoice no. #", "ref #", "invoices 2000/#", "{counts[2]} and #"].map(
      words => words.replace("#", "{count}")
    )
  })

  expect named_among(invoices + credit_notes, references) == named_among(invoices, references)
  expect named_among(invoices + ["CN-{counts[1]},Ash,2027-01-02,-1"], ["less {counts[1]}"]) == [[]]
}

const months: List<Text> = [
  "January", "February", "March", "April", "May", "June", "July", "August", "September", "October",
  "November", "December",
]

// Returns a day in each form that README.md gives, beginning with 2027-01-08's.
fn random_dates(edit rng: random.Rng) -> List<Text> {
  (year, month, day) = (2025 + rng.below(3), 1 + rng.below(12), 1 + rng.below(31))
  digits: List<Text> = ["{year}", month.zero_pad(2), day.zero_pad(2)]
  name = months[month - 1]
  worded: List<Text> = [name, name[..3], name[..3].upper_ascii(), name.lower_ascii()].flat_map(
    word => {
      [
        "{word} {day}, {year}",
        "{word} {digits[2]} {year}",
        "{day} {word} {year}",
        "{digits[2]} {word}, {year}",
      ]
    }
  )

  [digits.join("-"), digits.join("/"), digits.join(".")] + worded
}

// Likewise for an amount, beginning with £250.00's form.
fn random_amounts(edit rng: random.Rng) -> List<Text> {
  whole = 1 + rng.below([12, 2100, 2_000_000][rng.below(3)])
  sign = ["£", "$", "€"][rng.below(3)]
  grouped = whole.with_commas()
  ["{whole}.00", "{whole}", grouped, "{whole}.5", "{whole},50", grouped.replace(",", ".")].flat_map(
    digits => ["{sign}{digits}", "{digits}{sign}"]
  )
}

test "a date or an amount is read alike in every form, wherever it stands" (seed: u64) {
  var rng = random.new(seed)
  form = ["#", "INV-#", "2026/#"][rng.below(3)]
  open = List.filled_by(2100, count => form.replace("#", "{count}"))
  before = ["", "paid ", "ref ", "INV ", "Invoice no. ", "1041 ", "INV-7, ", "less "][rng.below(8)]
  after = ["", " thanks", " 1042", " and 1042", ", INV-9"][rng.below(5)]
  for forms in [random_dates(edit rng), random_amounts(edit rng)] {
    readings = read_all(forms.map(text => before + text + after), open)
    expect readings.all(named => named == readings[0])
    expect read_all(forms, open).all(named => named.is_empty())
  }
}

test "a date or an amount after an open number and a space changes nothing" (seed: u64) {
  set_time_limit(120s)
  var rng = random.new(seed)
  remarks = random_dates(edit rng) + random_amounts(edit rng)
  awkward: List<(Text, Text)> = [("#", "#A"), ("DEC #", "# MAY"), ("2027/01/#", "2027/#")]
  for forms in series + awkward {
    numbers = about_half_of(edit rng, random_series(edit rng, forms))
    number = rng.choice(numbers) else continue

    // Even a number that the remark would spell, alone or after this one, stays unnamed.
    remark = remarks[rng.below(remarks.size)]
    open = numbers + [remark, "{number} {remark}"].filter(_ => rng.below(2) == 0)
    start = ["", "Invoice ", "inv no ", "order ", "less ", "Invoices {numbers[0]}, "][rng.below(6)]
    for quote in ways_to_quote(number) {
      readings = read_all([start + quote] + remarks.map(text => "{start}{quote} {text}"), open)
      expect readings.all(named => named == readings[0])
    }
  }
}

test "the end of a number isn't taken for the day of a date" {
  expect read_all(
    [
      "INV-12 Dec 2026",
      "inv12 Dec 2026",
      "Invoice #12 Dec 2026",
      "2027/11 Dec 2026",
      "INV 32 Dec 2026",
    ],
    ["INV-12", "2027/011", "INV-32"],
  ) == [["INV-12"], ["INV-12"], ["INV-12"], ["2027/011"], ["INV-32"]]
}

test "what has no likely year, month or day isn't a date" {
  expect read_all(
    ["INV-1001/02/03", "INV-2030/31/32", "paid Dec 14, 1001"],
    ["INV-1001", "INV-2030"],
  ) == [["INV-1001"], ["INV-2030"], ["INV-1001"]]
}

test "a date that spells an open number is read as one, unless it follows another and a space" {
  expect read_all(
    ["2027/01/07 and 2027/01/08", "2027/01/07 2027/01/08"],
    ["2027/01/07", "2027/01/08"],
  ) == [["2027/01/07", "2027/01/08"], ["2027/01/07"]]
}

test "a list of invoices names each of its open numbers, and nothing in a date or an amount" (
  seed: u64,
) {
  var rng = random.new(seed)
  form = ["#", "INV-#", "A-#", "INV-2026-#"][rng.below(4)]
  open = List.filled_by(150, count => form.replace("#", "{count}"))
  for _ in 0..20 {
    var reference = Text(["Invoices ", "inv ", "Invoice nos. ", "paid INV-"][rng.below(4)])
    var named = List<Text>()
    joiner = [", ", ",", "/", " / ", " & ", "&", " and ", ", and ", ", #"][rng.below(9)]
    for at in 0..1 + rng.below(5) {
      // Lower numbers between slashes could be a date.
      count = if joiner == "/" {
        32 + rng.below(118)
      } else {
        rng.below([10, 100, 150][rng.below(3)])
      }

      if at > 0 { reference += joiner }
      reference += if rng.below(4) == 0 and at > 0 { open[count] } else { "{count}" }
      named.push_unique(open[count])
      if rng.below(4) == 0 and joiner.contains(" ") {
        remarks = random_dates(edit rng) + random_amounts(edit rng) + ["9/1/27", "01/2027", "7.50"]
        reference += ", " + remarks[rng.below(remarks.size)]
      }
    }

    expect read_all([reference], open) == [named]
  }
}

fn read_short(reference: Str) -> Text {
  read_all([reference], ["INV-1", "INV-2", "INV-9", "INV-41", "INV-42", "DEP-41", "1002"])[0]
    .join(" ")
}

test "a list goes on past a closed number, and between slashes where there's no such date" {
  expect read_short(each("Invoices 40, 42", "inv 40/42/43", "inv 98/99/42")) == "INV-42"
  expect read_short("INV-41/42/43") == "INV-41 INV-42"
  expect read_short("Invoices 42/1002") == "INV-42 1002"
  expect read_all(["Invoices 40, 41", "Invoices 2025/40, 41"], ["2026/041"]) == [["2026/041"], []]
}

test "a list ends at another word or mark, and leaves out a date, an amount or an ordinal" {
  rest = each(
    " 2",
    " + 2",
    "-2",
    ", order 2",
    ", PO/2",
    ", 2nd part",
    ", £ 2",
    ", 1,250",
    "/9 Dec 2026",
    "/9/1/2027",
  )
  expect read_short("Invoice 42{rest}") == "INV-42"
}

test "\"invs\" comes before one number, but begins no list and takes no word for \"number\"" {
  expect read_short("invs 2, 42") == "INV-2" and read_short("invs no 42") == ""
}

test "outside a list of invoices, one or two digits name nothing" {
  expect read_short(
    each(
      "42",
      "2 and 42",
      "#42",
      "ref 2, 42",
      "order 2/42",
      "Invoice and 42",
      "Invoice paid, 42",
      "40/42/1002",
    )
  ) == ""
}

test "the reader misreads what README.md says that it can" {
  expect read_all(
    ["INV-900", "2027/1/8", "Sept 14, 2026", "£ 250", "payment 250", "Invoice 41, 2 boxes"],
    ["DEP-900", "2027/001", "INV-2026", "INV-250", "INV-2"],
  ) == [["DEP-900"], ["2027/001"], ["INV-2026"], ["INV-250"], ["INV-250"], ["INV-2"]]
}

test "a range names only its ends, and an exception or a longer number names the open one in it" {
  expect read_all(
    ["INV-1001 to INV-1003", "All except INV-1003", "INV-1002A"],
    ["INV-1001", "INV-1002", "INV-1003"],
  ) == [["INV-1001", "INV-1003"], ["INV-1003"], ["INV-1002"]]
}

test "the reader passes over what README.md says that it does" {
  expect read_short(each("£250 1002", "Invoice 9 Dec 2026", "Invoices 1/2/42", "Invoices 40 42"))
    == ""
}
