// Random months for one customer with 15 to 30 documents, and a second model that can still try
// every way to match them. It calls none of the program's matching, and skips no branch for being
// hopeless. A set of documents is kept as the bits of an Int.
import random
import ./helpers { books_of }
import ./model { Month }
import ./references { Reference }

// Most payments are for their own share of the documents, and a few compete for other payments'.
pub fn random_month(seed: Int) -> Month {
  var rng = random.new(u64(seed)), payments = List<Text>(), references = List<Reference>()
  amounts = random_amounts(edit rng, 15 + seed % 16)
  payment_count = 4 + rng.below(4)
  payers = amounts.map(_ => rng.below(payment_count + 1))
  for payer in 0..payment_count {
    last_day = amounts.size - 2 * (payment_count - 1 - payer)
    competes = rng.below(6) == 0
    paid = List
      .filled_by(last_day, at => Size(at))
      .filter(at => if competes { rng.below(6) == 0 } else { payers[at] == payer })
    amount = paid.sum(at => amounts[at])
    if amount <= 0 { continue }

    payments.push("P{payer},Ash,2027-01-{last_day.zero_pad(2)},{amount},")
    references.push(Reference { named: paid.filter(_ => rng.below(20) == 0) })
  }

  documents =
    List.filled_by(amounts.size, at => { "D{at},Ash,2027-01-{(at + 1).zero_pad(2)},{amounts[at]}" })

  Month { books: books_of(documents, payments), references }
}

// The spread grows with the count, so that ties by chance are neither rare nor everywhere. Some
// amounts are also made to equal an earlier one, or the sum of a few.
fn random_amounts(edit rng: random.Rng, count: Int) -> List<Int> {
  spread = 1 << (count - 6 - rng.below(4))
  var amounts = List<Int>()
  for at in 0..count {
    var amount = 1 + rng.below(spread)
    if at > 0 and rng.below(8) == 0 {
      amount = List.filled_by(1 + rng.below(3), _ => amounts[rng.below(at)]).sum()
    } else if rng.below(8) == 0 {
      amount = -amount / 4
    }

    amounts.push(amount)
  }

  amounts
}

// `matches` has, for each payment, every match that some best plan gives it.
pub data Best { cents: Int, matches: List<List<List<Size>>> }

pub fn best(month: Month) -> Best {
  options = List.filled_by(month.books.payments.size, payer => options_for(month, Size(payer)))
  var known = Map<(Int, Int), Int>(), matches = List<List<List<Size>>>(), reached = Set.of([0])
  for payer, own in options {
    var taken = Set<Int>(), next = Set<Int>()
    for used in reached {
      most = most_from(options, payer, used, edit known)
      for option in own {
        if (used & option.bits) != 0 { continue }
        if option.cents + most_from(options, payer + 1, used | option.bits, edit known) == most {
          _ = taken.add(option.bits)
          _ = next.add(used | option.bits)
        }
      }
    }

    matches.push(taken.map(bits => documents_in(bits)))
    reached = next
  }

  Best { cents: most_from(options, 0, 0, edit known), matches }
}

data Subset { bits: Int = 0, cents: Int = 0 }

// Returns the most that the payments from `payer` on can explain without the `used` documents.
fn most_from(
  options: [List<Subset>],
  payer: Int,
  used: Int,
  edit known: Map<(Int, Int), Int>,
) -> Int {
  if payer == options.size { return 0 }
  if known.get((payer, used)) is some(cents) { return cents }

  var most = 0
  for option in options[payer] {
    if (used & option.bits) != 0 { continue }
    most = max(most, option.cents + most_from(options, payer + 1, used | option.bits, edit known))
  }

  known[(payer, used)] = most
  most
}

// Joins each subset of the older half of the documents to those of the newer half that complete it.
// The last option is to have no match.
fn options_for(month: Month, payer: Size) -> List<Subset> {
  cents = month.books.payments[payer].amount.units
  count = month.books.documents.size
  newer_by_cents = subsets_between(month, count / 2, count).group_by(subset => subset.cents)
  var allowed = List<Int>()
  for older in subsets_between(month, 0, count / 2) {
    completions = newer_by_cents.get(cents - older.cents) else continue
    for newer in completions {
      bits = older.bits | newer.bits
      if month.allows(payer, documents_in(bits)) { allowed.push(bits) }
    }
  }

  // If one match is inside another, the rest of the larger one cancels out.
  allowed
      .filter(bits => allowed.all(other => other == bits or (other & bits) != other))
      .map(bits => Subset { bits, cents })
    + [Subset {}]
}

fn subsets_between(month: Month, start: Int, end: Int) -> List<Subset> {
  var all: List<Subset> = [Subset {}]
  for at in start..end {
    cents = month.books.documents[at].amount.units
    all += all.map(subset => Subset { bits: subset.bits | (1 << at), cents: subset.cents + cents })
  }

  all
}

fn documents_in(bits: Int) -> List<Size> {
  List.filled_by(30, at => Size(at)).filter(at => ((bits >> at) & 1) == 1)
}

test "the two models agree on small months" {
  for seed in 0..1000 {
    month = model.random_month(u64(seed))
    plans = month.best_plans()
    found = best(month)
    expect found.cents == month.explained(plans[0])
    for payer, matches in found.matches {
      expect Set.of(matches) == Set.of(plans.map(plan => plan[payer]))
    }
  }
}
