// One customer's documents, and the candidates among them for each of that customer's payments.
import ./books { Books, Payment }
import ./combinations { Combination, Extent }
import ./references { Reference }

// The positions of documents that can stand in for each other, oldest first: those of one amount
// that no reference names. A document that's named has a pool to itself.
pub type Pool = List<Size>

// `count` documents out of the oldest `limit` in a pool. The rest are dated after the payment.
pub data Demand { pool: Size, count: Size, limit: Size }

// One way to explain a payment, in order of pool.
pub type Candidate = List<Demand>

pub data Candidates { list: List<Candidate>, is_complete: Bool }

// Says whether `whole` takes all that `part` does.
pub fn includes(whole: Candidate, part: Candidate) -> Bool {
  part.all(demand => whole.any(other => other.pool == demand.pool and other.count >= demand.count))
}

pub type Account {
  books: read Books,
  pub readonly pools: List<Pool> = [],
  unnamed: List<Size> = [],  // Oldest first.
  pool_by_cents: Map<Int, Size> = Map(),
  pool_by_named: Map<Size, Size> = Map(),
}

// `named` has the documents that the customer's references name. They're kept for those payments.
pub fn Account.new(books: Books, documents: [Size], named: Set<Size>) -> Account {
  from books

  var account = Account { books }
  for at in documents {
    if books.is_used_up[at] { continue }

    next = account.pools.size
    var pool = next
    if named.has(at) {
      account.pool_by_named[at] = next
    } else {
      account.unnamed.push(at)
      pool = account.pool_by_cents.get_or_insert(account.cents(at), next)
    }

    if pool == next { account.pools.push([]) }
    account.pools[pool].push(at)
  }

  account
}

fn Account.cents(self, at: Size) -> Int { @books.documents[at].amount.units }

// Returns those of `documents`, which are oldest first, that existed when the payment was made.
fn Account.issued_by(self, payment: Payment, documents: [Size]) -> [Size] {
  documents[..documents.partition_point(at => @books.documents[at].date <= payment.date)]
}

// What a payment has to make up besides what its reference names, and the amounts that it may use
// for that, oldest first.
data Rest { cents: Int, amounts: List<Int> }

fn Account.rest_of(self, payment: Payment, reference: Reference) -> Rest {
  extras = if reference.quotes_closed { [] } else { @issued_by(payment, @unnamed) }
  Rest {
    cents: payment.amount.units - reference.named.sum(at => @cents(at)),
    amounts: extras.map(at => @cents(at)),
  }
}

// Every candidate has all that the payment's reference names, and other documents for the rest.
pub fn Account.candidates(
  self,
  payment: Payment,
  reference: Reference,
  steps: Int,
  extent: Extent = :all,
) -> Candidates {
  named = reference.named
  if named.any(at => not @pool_by_named.has(at)) {
    // It names another customer's invoice, or one that's used up.
    return Candidates { list: [], is_complete: true }
  }

  rest = @rest_of(payment, reference)
  listing = combinations.adding_up_to(rest.cents, rest.amounts, steps, extent)

  // A list that's cut short lacks the longest combinations, and the likeliest of those is a run of
  // invoices, such as a whole statement.
  var found = Set<Combination>()
  if not listing.is_complete {
    found.extend(combinations.runs_adding_up_to(rest.cents, rest.amounts))
  }

  found.extend(listing.combinations)

  Candidates {
    list: found.map(combination => @candidate(payment, named, combination)),
    is_complete: listing.is_complete,
  }
}

// Returns the pools that a payment's candidates might draw on, without listing them. An invoice is
// out of reach if it's too large even after every credit note, and the reverse.
pub fn Account.pools_in_reach(self, payment: Payment, reference: Reference) -> List<Size> {
  rest = @rest_of(payment, reference)
  credited = rest.amounts.sum(cents => min(cents, 0))
  invoiced = rest.amounts.sum(cents => max(cents, 0))
  in_reach = rest.amounts.filter(cents => {
    if cents > 0 { cents + credited <= rest.cents } else { cents + invoiced >= rest.cents }
  })

  reference.named.map(at => @pool_by_named[at]) + in_reach.map(cents => @pool_by_cents[cents])
}

// Returns a match from elsewhere as a candidate, if it follows the references and dates.
pub fn Account.as_candidate(
  self,
  payment: Payment,
  reference: Reference,
  documents: [Size],
) -> Candidate? {
  named = reference.named
  if documents.is_empty() or not named.all(at => documents.has(at)) { return none }
  if not reference.permits(documents) { return none }

  rest = documents.filter(at => not named.has(at))
  if rest.any(at => @pool_by_named.has(at) or @books.documents[at].date > payment.date) {
    return none
  }

  @candidate(payment, named, rest.map(at => @cents(at)).sorted())
}

fn Account.candidate(self, payment: Payment, named: [Size], combination: [Int]) -> Candidate {
  var demands = named.map(at => Demand { pool: @pool_by_named[at], count: 1, limit: 1 })
  for equal in combination.chunks_by(cents => cents) {
    pool = @pool_by_cents[equal[0]]
    demands.push(Demand { pool, count: equal.size, limit: @issued_by(payment, @pools[pool]).size })
  }

  demands.sorted_by(demand => demand.pool)
}
