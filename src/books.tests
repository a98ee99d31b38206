import random
import ./helpers { books_of }

test "columns are found by name, in any case and order" {
  text = "\u{feff}Amount, Date ,Note,Number,Customer\r\n -7.5 ,2027-01-02,x,CN-1,\"Ash, Ltd\"\r\n"
  [document] = read_invoices(text).documents else panic("there's one row")
  expect document.number == "CN-1" and document.customer == "Ash, Ltd"
  expect document.amount == -7.50 and "{document.date}" == "2027-01-02"
}

test "a bad cell is refused, with its line" {
  row = each(
    "P2,Ash,2027-01-05,1.005,",
    "P2,Ash,2027-01-05,0,",
    "P2,Ash,2027-01-05,-1,",
    "P2,Ash,2027-02-30,1,",
    "P2, ,2027-01-05,1,",
    ",Ash,2027-01-05,1,",
  )
  expect books_of([], ["P1,Ash,2027-01-05,1,", row]) fails csv.RecordError { line: 3, .. }
}

test "rows are put oldest first, and those of one day keep their order" {
  month = books_of(
    ["C,Ash,2027-01-02,1", "B,Ash,2027-01-02,1", "A,Ash,2027-01-01,1"],
    ["P1,Ash,2027-01-09,1,", "P2,Ash,2027-01-08,1,"],
  )
  expect month.documents.map(document => document.number) == ["A", "C", "B"]
  expect month.payments.map(payment => payment.id) == ["P2", "P1"]
}

test "a customer's name may differ in case, but in nothing else" {
  month = books_of(
    ["A,Café Noir,2027-01-01,1"],
    ["P1,CAFÉ NOIR,2027-01-02,1,", "P2,Cafe Noir,2027-01-02,1,"],
  )
  expect month.payments.map(payment => payment.customer) == ["Café Noir", "Cafe Noir"]
}

// Returns the names that these payers get, if each of the customers has an invoice.
fn payers_among(customers: [Text], payers: [Text]) -> List<Text> {
  documents = List.filled_by(customers.size, n => "D{n},\"{customers[n]}\",2027-01-01,1")
  payments = List.filled_by(payers.size, n => "P{n},\"{payers[n]}\",2027-01-02,1,")
  month = books_of(documents, payments)
  month.payments.map(payment => payment.customer)
}

test "a cut has 18 characters as a person counts them, after any outer spaces" {
  (customer, cut, near_miss) = each(
    ("Nineteen Characters", "NINETEEN CHARACTER", "NINETEEN CHARACTE"),
    ("\u{a0} Harrington Building", "\u{a0}HARRINGTON BUILDIN ", "HARRINGTON BUILD"),
    ("Harrington  Building", "HARRINGTON  BUILDI", "HARRINGTON BUILDIN"),
    ("Beaumont Road Cafe\u{301}s", "BEAUMONT ROAD CAFÉ", "BEAUMONT ROAD CAFE"),
    ("Café Beaumont Catering", "CAFE\u{301} BEAUMONT CATE", "CAFE\u{301} BEAUMONT CAT"),
    // No single code point has both of these accents.
    ("Ọ\u{300}la Building Supplies", "Ọ\u{300}LA BUILDING SUPPL", "Ọ\u{300}LA BUILDING SUPP"),
    ("Großmann Baustoffe GmbH", "GROSSMANN BAUSTOFFE", "GROSSMANN BAUSTOFF"),
  )
  expect payers_among([customer], [cut, near_miss]) == [customer, near_miss]
}

test "a cut that two customers share is neither's, however many invoices they have" {
  supplies = "Harrington Building Supplies"
  services = "Harrington Building Services"
  customers: List<Text> = each([supplies, services, supplies], [services, supplies, supplies])
  expect payers_among(customers, ["HARRINGTON BUILDIN", "Harrington Buildin", supplies, services])
    == ["HARRINGTON BUILDIN", "HARRINGTON BUILDIN", supplies, services]
}

test "one customer's full name isn't taken for another's cut" {
  (short, long) = each(
    ("Whitmore Brothers", "Whitmore Brothers Haulage"),
    ("Norwood Electrical", "Norwood Electrical Supplies"),
  )
  customers: List<Text> = each([short, long], [long, short])
  expect payers_among(customers, [short.upper_ascii(), long]) == [short, long]
}

test "a customer who's spelled in two ways doesn't share a cut with themselves" {
  expect payers_among(["Harrington Building", "HARRINGTON BUILDING"], ["harrington buildin"])
    == ["Harrington Building"]
  expect payers_among(
    ["Großmann Baustoffe GmbH", "GROSSMANN BAUSTOFFE GMBH"],
    ["Großmann Baustoffe", "GROSSMANN BAUSTOFF"],
  ) == ["Großmann Baustoffe GmbH", "Großmann Baustoffe GmbH"]
}

test "a name that's only among the payments has no cut" {
  payers: List<Text> = ["Harrington Building Services", "HARRINGTON BUILDIN"]
  expect payers_among(["Ash"], payers) == payers
  expect payers_among(["Harrington Building Supplies"], payers)
    == ["Harrington Building Services", "Harrington Building Supplies"]
}

test "a row for 0.00 keeps a customer known, so their cut isn't taken for another's" {
  month = books_of(
    ["A,Harrington Building Supplies,2027-01-01,0", "B,Harrington Building Services,2027-01-01,1"],
    ["P1,HARRINGTON BUILDIN,2027-01-02,1,"],
  )
  expect month.payments[0].customer == "HARRINGTON BUILDIN"
}

test "a row with just a name lists a customer, and isn't a document" {
  month = books_of(
    [
      ",Harrington Building Supplies,,",
      "A,Whitmore Brothers Haulage,2027-01-01,1",
      " , Whitmore Brothers , , ",
    ],
    ["P1,HARRINGTON BUILDIN,2027-01-02,1,", "P2,WHITMORE BROTHERS,2027-01-02,1,"],
  )
  expect month.documents.map(document => document.number) == ["A"]
  expect month.payments.map(payment => payment.customer)
    == ["Harrington Building Supplies", "Whitmore Brothers"]
}

test "a name's row may have other columns, but needs every heading" {
  invoices = read_invoices("note,amount,date,Customer,number\npaid up,,,Ash,\n")
  expect invoices == Invoices { customers: ["Ash"] }
  expect read_invoices("number,customer,date\n,Ash,\n") fails csv.RecordError { line: 1, .. }
}

test "any other incomplete row is refused, for the first cell that it lacks" {
  cells = ["A", "Ash", "2027-01-01", "1"].map(cell => if each(true, false) { cell } else { "" })
  row = cells.join(",")
  lacking = cells.find("") else return
  if row == ",,," or row == ",Ash,," { return }

  expect books_of([",Elm,,", row], []) fails csv.RecordError { line: 3, column, .. }
    and column == invoice_headings[lacking]
}

test "a repeated number or id is refused" {
  expect books_of(["A,Ash,2027-01-01,1", "a,Elm,2027-01-01,2"], []) fails :repeated_number("a")
  expect books_of([], ["P,Ash,2027-01-01,1,", "P,Elm,2027-01-01,2,"]) fails :repeated_id("P")
}

test "amounts that could overflow a sum are refused" {
  expect books_of(
    ["A,Ash,2027-01-01,-92233720368547758.07"],
    ["P,Ash,2027-01-01,0.01,"],
  ) fails :too_much_money
}

const invoice_headings: List<Text> = ["number", "customer", "date", "amount"]

// Returns an invoices file with these headings, and `count` rows that fit them.
fn file_with(headings: [Text], count: Int) -> Text {
  cells = headings.map(heading => {
    match heading.trim().lower_ascii() {
      "number" => "A-1"
      "customer" => "Ash"
      "date" => "2027-01-02"
      "amount" => "7.50"
      else => "other"
    }
  })

  "{headings.join(",")}\n" + "{cells.join(",")}\n".repeat(count)
}

// Returns how many rows were read, or none if the file was refused.
fn rows_read(text: Str) -> Int? {
  documents = read_invoices(text).documents catch _ { return none }
  for document in documents {
    expect "{document.number} {document.customer} {document.date} {document.amount}"
      == "A-1 Ash 2027-01-02 7.50"
  }

  documents.size
}

test "a file is read just when it has every heading, however few rows follow" {
  headings = invoice_headings.filter(_ => each(true, false))
  count = each(0..3)
  expect rows_read(file_with(headings + ["note"], count))
    == if headings == invoice_headings { some(count) } else { none }
}

test "a spreadsheet's blank rows are skipped, and still count as lines" {
  expect rows_read("\n" + file_with(invoice_headings, 1) + ",,,\n") == 1
  expect books_of(["", ",,,", "A,Ash,,1"], []) fails csv.RecordError { line: 4, .. }
}

test "two other columns may have the same heading" {
  expect rows_read("number,customer,note,date,amount,note\nA-1,Ash,x,2027-01-02,7.50,y\n") == 1
}

test "other columns never matter, but a needed one that's there twice is refused" (seed: u64) {
  others: List<Text> = ["note", " Note", "", " ", "\"a,b\"", "amount due"]
  var rng = random.new(seed), headings = invoice_headings.map(name => "{name.upper_ascii()} ")
  for _ in 0..rng.below(8) { headings.push(others[rng.below(others.size)]) }
  rng.shuffle(edit headings)
  expect rows_read(file_with(headings, 2)) == 2

  headings.insert(rng.below(headings.size + 1), invoice_headings[rng.below(invoice_headings.size)])
  expect rows_read(file_with(headings, 2)) is none
}

// A drawn name is a list of characters, so the model below can cut and compare names without
// unicode. Each character is a position here, and has these ways to be written.
const ways_to_write: List<List<Text>> = [[" "], ["e", "E"], ["é", "É", "e\u{301}", "E\u{301}"]]

// The names begin alike and end near the cut, so they often clash. None ends in a space.
fn random_name(edit rng: random.Rng) -> List<Int> {
  ending = List.filled_by(rng.below(6), _ => rng.below(ways_to_write.size))
  without_last_spaces([2, 1, 0] + List.filled(13, 1) + ending)
}

fn without_last_spaces(name: [Int]) -> List<Int> {
  var rest = copy name
  while rest.last() == 0 { _ = rest.pop() }
  rest
}

fn written(edit rng: random.Rng, name: [Int]) -> Text {
  padding = "\u{a0}".repeat(rng.below(2))
  characters = name.map(at => ways_to_write[at][rng.below(ways_to_write[at].size)])
  padding + characters.join("") + padding
}

test "drawn payers get their own name, or that of the one customer whose cut it is" {
  var recognized = 0, shared = 0, both = 0
  for seed in 0..3000 {
    var rng = random.new(u64(seed))
    customers = List.filled_by(rng.below(6), _ => random_name(edit rng))
    payers = List.filled_by(rng.below(6), _ => random_name(edit rng))
    names = customers + payers
    texts = names.map(name => written(edit rng, name))
    for at, given in payers_among(texts[..customers.size], texts[customers.size..]) {
      payer = payers[at]
      longer = Set.of(customers.filter(name => {
        name != payer and without_last_spaces(name.first_items(18)) == payer
      })).keys()

      is_recognized = longer.size == 1 and not customers.has(payer)
      name = if is_recognized { longer[0] } else { payer }
      expect given == texts[names.find(name) else panic("it was drawn")]
      if is_recognized { recognized += 1 }
      if longer.size > 1 { shared += 1 }
      if longer.size == 1 and customers.has(payer) { both += 1 }
    }
  }

  expect recognized > 200 and shared > 20 and both > 20
}
