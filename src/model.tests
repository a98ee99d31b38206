// Small random months, and a slow model that tries every way to match them. It's written from the
// rules in README.md and NOTES.md, and calls none of the program's matching.
import random
import ./books { Books }
import ./helpers { books_of, with_payments }
import ./references { Reference }

pub data Month { books: Books, references: List<Reference> }

// For each payment, the documents that it settles.
pub type Plan = List<List<Size>>

// Amounts and dates come from a few values, so that ties and clashes are common.
pub fn random_month(seed: u64) -> Month {
  var rng = random.new(seed), documents = List<Text>(), payments = List<Text>()
  var references = List<Reference>()
  spread = 3 + rng.below(12)
  for n in 0..1 + rng.below(8) {
    amount = if rng.below(5) == 0 { -rng.below(spread) } else { 1 + rng.below(spread) }
    documents.push("D{n},{customer_and_date(edit rng, 1)},{amount}")
  }

  for n in 0..1 + rng.below(5) {
    payments.push("P{n},{customer_and_date(edit rng, 2)},{1 + rng.below(spread * 3 / 2)},")
    var names = Set<Size>()
    while rng.below(5) == 0 { _ = names.add(rng.below(documents.size)) }
    references.push(Reference { named: names.keys().sorted() })
  }

  var month = Month { books: books_of(documents, payments), references }

  for payer in 0..payments.size {
    if rng.below(10) == 0 { month.quote_closed_number(edit rng, payer) }
  }

  if rng.below(6) == 0 { month.books.reduce(rng.below(documents.size), 0) }

  month
}

// What's named seldom adds up by chance, so half of these references name something that does.
fn Month.quote_closed_number(edit self, edit rng: random.Rng, payer: Size) {
  matches = @candidates(payer)
  if rng.below(2) == 0 and rng.choice(matches) is some(documents) {
    @references[payer].named = documents
  }

  @references[payer].quotes_closed = true
}

fn customer_and_date(edit rng: random.Rng, first_day: Int) -> Text {
  "{if rng.below(8) == 0 { "Elm" } else { "Ash" }},2027-01-0{first_day + rng.below(4)}"
}

pub fn subsets(items: [Size]) -> List<List<Size>> {
  var all: List<List<Size>> = [[]]
  for item in items { all += all.map(subset => subset + [item]) }
  all
}

fn Month.total(self, documents: [Size]) -> Int {
  documents.sum(at => @books.documents[at].amount.units)
}

fn Month.is_reserved(self, at: Size) -> Bool {
  any payer in 0..@references.size {
    @references[payer].named.has(at)
      and @books.payments[payer].customer == @books.documents[at].customer
  }
}

pub fn Month.allows(self, payer: Size, documents: [Size]) -> Bool {
  payment = @books.payments[payer]
  unnamed = documents.filter(at => not @references[payer].named.has(at))
  @total(documents) == payment.amount.units
    and documents.all(at => @books.documents[at].customer == payment.customer)
    and documents.all(at => not @books.is_used_up[at])
    and @references[payer].named.all(at => documents.has(at))
    and (unnamed.is_empty() or not @references[payer].quotes_closed)
    and unnamed.all(at => @books.documents[at].date <= payment.date and not @is_reserved(at))
}

// Some of the documents that the reference doesn't name cancel out.
fn Month.is_padded(self, payer: Size, documents: [Size]) -> Bool {
  unnamed = documents.filter(at => not @references[payer].named.has(at))
  subsets(unnamed).any(part => not part.is_empty() and @total(part) == 0)
}

pub fn Month.explained(self, plan: Plan) -> Int {
  var cents = 0
  for payer, documents in plan {
    if not documents.is_empty() { cents += @books.payments[payer].amount.units }
  }

  cents
}

// Only a search that's cut short may show a match that's padded.
pub fn Month.candidates(self, payer: Size, with_padded: Bool = false) -> List<List<Size>> {
  subsets(List.filled_by(@books.documents.size, at => Size(at))).filter(documents => {
    @allows(payer, documents) and (with_padded or not @is_padded(payer, documents))
  })
}

// What the report should say of a payment that's unexplained.
pub fn Month.reason(self, payer: Size) -> Text {
  customer = @books.payments[payer].customer
  reference = @references[payer]
  if not @candidates(payer).is_empty() { return "what adds up is needed for other payments" }
  if @books.documents.all(document => document.customer != customer) {
    return "the customer has no invoices"
  }

  if reference.named.any(at => @books.documents[at].customer != customer) {
    return "the reference names another customer's invoice"
  }

  if reference.named.any(at => @books.is_used_up[at]) {
    return "the reference names what a decision settled"
  }

  if reference.quotes_closed { return "the reference quotes a number that isn't open" }

  var alone = Month { books: @books, references: @references.map(_ => Reference {}) }
  alone.references[payer] = reference
  if not alone.candidates(payer).is_empty() { return "what adds up is named by another payment" }

  if reference.named.is_empty() {
    "nothing adds up"
  } else {
    "nothing adds up with what the reference names"
  }
}

// The documents in a payment's candidates, or if they weren't all listed, all that it's allowed.
fn Month.wanted(self, payer: Size, is_listed: Bool) -> List<Size> {
  if is_listed { return @candidates(payer).flat_map(documents => documents) }

  payment = @books.payments[payer]
  List.filled_by(@books.documents.size, at => Size(at)).filter(at => {
    document = @books.documents[at]
    is_free = document.date <= payment.date and not @is_reserved(at)
    document.customer == payment.customer
      and not @books.is_used_up[at]
      and (is_free or @references[payer].named.has(at))
  })
}

// Returns a payment and all those that it competes with, directly or through others.
pub fn Month.rivals(self, payer: Size, is_listed: [Bool]) -> Set<Int> {
  wanted = List.filled_by(is_listed.size, at => Set.of(@wanted(Size(at), is_listed[at])))
  var rivals = Set.of<Int>([payer])
  for _ in wanted {
    for other, documents in wanted {
      if rivals.any(rival => wanted[rival].has_any(documents)) { _ = rivals.add(other) }
    }
  }

  rivals
}

// Makes the other payments too large to have any candidates. Their references still count.
pub fn Month.with_only(self, payers: Set<Int>) -> Month {
  var payments = copy @books.payments
  for at, edit payment in payments {
    if not payers.has(at) { payment.amount = 1_000_000 }
  }

  var changed = with_payments(@books, payments)
  for at, is_used_up in @books.is_used_up {
    if is_used_up { changed.reduce(at, 0) }
  }

  Month { books: changed, references: @references }
}

pub fn Month.plans(self, with_padded: Bool = false) -> List<Plan> {
  var plans: List<Plan> = [[]]
  for payer in 0..@books.payments.size {
    var options = @candidates(payer, with_padded)
    options.insert(0, [])
    plans = plans.flat_map(plan => {
      options
        .filter(documents => documents.all(at => plan.all(earlier => not earlier.has(at))))
        .map(documents => plan + [documents])
    })
  }

  plans
}

pub fn Month.best_plans(self) -> List<Plan> {
  plans = @plans()
  most = plans.map(plan => @explained(plan)).max()
  plans.filter(plan => @explained(plan) == most)
}

// What an old module might answer: matches that add up, but take no notice of references or dates.
pub fn Month.blind_plan(self) -> Plan {
  var plan = Plan()
  for payment in @books.payments {
    own = List.filled_by(@books.documents.size, at => Size(at)).filter(at => {
      @books.documents[at].customer == payment.customer
        and not @books.is_used_up[at]
        and plan.all(earlier => not earlier.has(at))
    })

    plan.push(
      subsets(own).first_where(documents => @total(documents) == payment.amount.units) else []
    )
  }

  plan
}
