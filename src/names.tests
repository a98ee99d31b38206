import random
import ./helpers { books_of }

// Returns the names that these payers get, if each of the customers has an invoice.
fn payers_among(customers: [Text], payers: [Text]) -> List<Text> {
  documents = List.filled_by(customers.size, n => "D{n},\"{customers[n]}\",2027-01-01,1")
  payments = List.filled_by(payers.size, n => "P{n},\"{payers[n]}\",2027-01-02,1,")
  books = books_of(documents, payments)
  books.payments.map(payment => payment.customer)
}

test "a customer's name may differ in case, but in nothing else" {
  books = books_of(
    ["A,Café Noir,2027-01-01,1"],
    ["P1,CAFÉ NOIR,2027-01-02,1,", "P2,Cafe Noir,2027-01-02,1,"],
  )
  expect books.payments.map(payment => payment.customer) == ["Café Noir", "Cafe Noir"]
}

test "a cut has 18 characters as a person counts them, after any outer spaces" {
  (customer, cut, near_miss) = each(
    ("Nineteen Characters", "NINETEEN CHARACTER", "NINETEEN CHARACTE"),
    ("\u{a0} Harrington Building", "\u{a0}HARRINGTON BUILDIN ", "HARRINGTON BUILD"),
    ("Harrington  Building", "HARRINGTON  BUILDI", "HARRINGTON BUILDIN"),
    ("Beaumont Road Cafe\u{301}s", "BEAUMONT ROAD CAFÉ", "BEAUMONT ROAD CAFE"),
    ("Café Beaumont Catering", "CAFE\u{301} BEAUMONT CATE", "CAFE\u{301} BEAUMONT CAT"),
    // No single code point has both of these accents.
    ("Ọ\u{300}la Building Supplies", "Ọ\u{300}LA BUILDING SUPPL", "Ọ\u{300}LA BUILDING SUPP"),
    ("Großmann Baustoffe GmbH", "GROSSMANN BAUSTOFFE", "GROSSMANN BAUSTOFF"),
  )
  expect payers_among([customer], [cut, near_miss]) == [customer, near_miss]
}

test "a cut that two customers share is neither's, however many invoices they have" {
  supplies = "Harrington Building Supplies"
  services = "Harrington Building Services"
  customers: List<Text> = each([supplies, services, supplies], [services, supplies, supplies])
  expect payers_among(customers, ["HARRINGTON BUILDIN", "Harrington Buildin", supplies, services])
    == ["HARRINGTON BUILDIN", "HARRINGTON BUILDIN", supplies, services]
}

test "one customer's full name isn't taken for another's cut" {
  (short, long) = each(
    ("Whitmore Brothers", "Whitmore Brothers Haulage"),
    ("Norwood Electrical", "Norwood Electrical Supplies"),
  )
  customers: List<Text> = each([short, long], [long, short])
  expect payers_among(customers, [short.upper_ascii(), long]) == [short, long]
}

test "a customer who's spelled in two ways doesn't share a cut with themselves" {
  expect payers_among(["Harrington Building", "HARRINGTON BUILDING"], ["harrington buildin"])
    == ["Harrington Building"]
  expect payers_among(
    ["Großmann Baustoffe GmbH", "GROSSMANN BAUSTOFFE GMBH"],
    ["Großmann Baustoffe", "GROSSMANN BAUSTOFF"],
  ) == ["Großmann Baustoffe GmbH", "Großmann Baustoffe GmbH"]
}

test "a name that's only among the payments has no cut" {
  payers: List<Text> = ["Harrington Building Services", "HARRINGTON BUILDIN"]
  expect payers_among(["Ash"], payers) == payers
  expect payers_among(["Harrington Building Supplies"], payers)
    == ["Harrington Building Services", "Harrington Building Supplies"]
}

test "a row for 0.00 keeps a customer known, so their cut isn't taken for another's" {
  books = books_of(
    ["A,Harrington Building Supplies,2027-01-01,0", "B,Harrington Building Services,2027-01-01,1"],
    ["P1,HARRINGTON BUILDIN,2027-01-02,1,"],
  )
  expect books.payments[0].customer == "HARRINGTON BUILDIN"
}

// A drawn name is a list of characters, so the model below can cut and compare names without
// unicode. Each character is a position here, and has these ways to be written.
const ways_to_write: List<List<Text>> = [[" "], ["e", "E"], ["é", "É", "e\u{301}", "E\u{301}"]]

// The names begin alike and end near the cut, so they often clash. None ends in a space.
fn random_name(edit rng: random.Rng) -> List<Int> {
  ending = List.filled_by(rng.below(6), _ => rng.below(ways_to_write.size))
  without_last_spaces([2, 1, 0] + List.filled(13, 1) + ending)
}

fn without_last_spaces(name: [Int]) -> List<Int> {
  var rest = copy name
  while rest.last() == 0 { _ = rest.pop() }
  rest
}

fn written(edit rng: random.Rng, name: [Int]) -> Text {
  padding = "\u{a0}".repeat(rng.below(2))
  characters = name.map(at => ways_to_write[at][rng.below(ways_to_write[at].size)])
  padding + characters.join("") + padding
}

test "drawn payers get their own name, or that of the one customer whose cut it is" {
  var recognized = 0, shared = 0, both = 0
  for seed in 0..3000 {
    var rng = random.new(u64(seed))
    customers = List.filled_by(rng.below(6), _ => random_name(edit rng))
    payers = List.filled_by(rng.below(6), _ => random_name(edit rng))
    names = customers + payers
    texts = names.map(name => written(edit rng, name))
    for at, given in payers_among(texts[..customers.size], texts[customers.size..]) {
      payer = payers[at]
      longer = Set.of(customers.filter(name => {
        name != payer and without_last_spaces(name.first_items(18)) == payer
      })).keys()

      is_recognized = longer.size == 1 and not customers.has(payer)
      name = if is_recognized { longer[0] } else { payer }
      expect given == texts[names.find(name) else panic("it was drawn")]
      if is_recognized { recognized += 1 }
      if longer.size > 1 { shared += 1 }
      if longer.size == 1 and customers.has(payer) { both += 1 }
    }
  }

  expect recognized > 200 and shared > 20 and both > 20
}
