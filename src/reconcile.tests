import ./findings { usual_effort }
import ./helpers { books_of, few_steps, fewest_steps, no_old_matches, no_steps }
import ./model
import ./old_module
import ./wide_model

fn reconciled(
  documents: [Text],
  payments: [Text],
  effort: Effort = usual_effort,
) -> Reconciliation {
  reconciled_books(books_of(documents, payments), effort)
}

fn reconciled_books(books: Books, effort: Effort = usual_effort) -> Reconciliation {
  old_way = old_module.old_matches(books)
  quoted = references.all(books, old_module.named_documents(books))
  Reconciliation(books, quoted, old_way.ledger.settled, effort)
}

test "an early payment leaves room for a later one" {
  found = reconciled(
    ["A,Ash,2027-01-01,60", "B,Ash,2027-01-02,40", "C,Ash,2027-01-03,100"],
    ["P1,Ash,2027-01-10,100,", "P2,Ash,2027-01-11,60,"],
  )
  expect found.ledger.settled == [[2], [0]]
}

test "a reference holds, even where ignoring it would explain more" {
  found = reconciled(
    ["A-1,Ash,2027-01-01,60", "A-2,Ash,2027-01-02,40"],
    ["P1,Ash,2027-01-10,100,", "P2,Ash,2027-01-11,60,A-1"],
  )
  expect found.ledger.settled == [[], [0]]
}

test "two combinations that are as good as each other make a match uncertain" {
  found = reconciled(
    ["A,Ash,2027-01-01,60", "B,Ash,2027-01-02,40", "C,Ash,2027-01-03,100"],
    ["P1,Ash,2027-01-10,100,"],
  )
  expect found.ledger.settled == [[2]] and found.verdicts == [:uncertain([0, 1], :finished)]
}

test "equal invoices are a tie, unless their dates tell them apart" {
  payments: List<Text> = ["P1,Ash,2027-01-05,85,", "P2,Ash,2027-01-12,85,"]
  tied = reconciled(["A,Ash,2027-01-01,85", "B,Ash,2027-01-05,85"], payments)
  expect tied.verdicts == [:uncertain([1], :finished), :uncertain([0], :finished)]
  apart = reconciled(["A,Ash,2027-01-01,85", "B,Ash,2027-01-06,85"], payments)
  expect apart.verdicts == [:certain, :certain]
}

test "an invoice that's paid twice leaves both payments uncertain" {
  found =
    reconciled(["A-1,Ash,2027-01-01,85"], ["P1,Ash,2027-01-05,85,A-1", "P2,Ash,2027-01-06,85,A-1"])
  expect found.ledger.settled == [[0], []]
    and found.verdicts == [:uncertain([], :finished), :uncertain([0], :finished)]
}

test "a reference isn't certain however many other payments name its invoice" {
  rows = List.filled_by(each(3, 4), i => "P{i},Ash,2027-01-05,85,A-1")
  found = reconciled(["A-1,Ash,2027-01-01,85"], rows)
  expect found.verdicts[0] == :uncertain([], :finished)
  expect found.verdicts[1..].all(verdict => verdict == :uncertain([0], :finished))
}

test "one invoice of another customer's spoils a reference, even if the rest of it adds up" {
  found = reconciled(
    ["A-1,Ash,2027-01-01,60", "E-1,Elm,2027-01-01,40"],
    ["P1,Ash,2027-01-05,{each(60, 100)},A-1 E-1"],
  )
  expect found.verdicts == [:unexplained(:foreign_reference)]
}

test "a payment keeps its match but is uncertain if another's tie frees an equal invoice" {
  found = reconciled(
    [
      "A,Ash,2027-01-01,10", "B,Ash,2027-01-01,7", "C,Ash,2027-01-01,8", "D,Ash,2027-01-01,5",
      "E,Ash,2027-01-06,10",
    ],
    ["P1,Ash,2027-01-05,15,", "P2,Ash,2027-01-07,10,"],
  )
  expect found.ledger.settled == [[0, 3], [4]]
  expect found.verdicts == [:uncertain([1, 2], :finished), :uncertain([0], :finished)]
}

test "a tie that frees an equal invoice is found even when its own payment is already uncertain" {
  amounts = [100, 17, 9, 8, 41, 39, 37]
  rows = amounts.map(amount => "N{amount},Ash,2027-01-01,{amount}") + ["LATE,Ash,2027-01-06,100"]
  found = reconciled(rows, ["P1,Ash,2027-01-05,117,", "P2,Ash,2027-01-07,100,"])
  expect found.ledger.settled == [[0, 1], [7]]
  expect found.verdicts == [:uncertain([0, 2, 3], :finished), :uncertain([0], :finished)]
}

test "each unexplained payment has its reason" {
  var books = books_of(
    [
      "A-1,Ash,2027-01-01,60", "A-2,Ash,2027-01-01,40", "A-3,Ash,2027-01-01,7",
      "E-1,Elm,2027-01-01,40", "A-4,Ash,2027-01-01,40",
    ],
    [
      "P1,Oak,2027-01-05,40,",
      "P2,Ash,2027-01-05,40,E-1",
      "P9,Ash,2027-01-05,40,A-4",
      "P3,Ash,2027-01-05,40,A-9",
      "P4,Ash,2027-01-05,40,A-3",
      "P5,Ash,2027-01-05,40.01,",
      "P6,Ash,2027-01-05,7,",
      "P7,Ash,2027-01-05,40,",
      "P8,Ash,2027-01-05,100,",
    ],
  )
  books.reduce(4, 0)
  found = reconciled_books(books)
  expect found.verdicts == Reason.all.map(reason => Verdict.unexplained(reason)) + [Verdict.certain]
}

// A-1 and all of Elm's invoices are used up.
fn after_decisions(payments: [Text]) -> List<Verdict> {
  var books =
    books_of(["A-1,Ash,2027-01-01,60", "A-2,Ash,2027-01-02,40", "E-1,Elm,2027-01-03,40"], payments)
  books.reduce(0, 0)
  books.reduce(2, 0)
  reconciled_books(books).verdicts
}

test "a payment that names what's used up has no match, even if the rest of it adds up" {
  expect after_decisions(["P1,Ash,2027-01-05,40,{each("A-1", "A-1 A-2", "A-1 A-9")}"])
    == [:unexplained(:already_settled)]
  expect after_decisions(["P1,Ash,2027-01-05,100,A-1 A-2", "P2,Ash,2027-01-06,40,"])
    == [:unexplained(:already_settled), :unexplained(:named_by_another)]
}

test "what's used up still belongs to its customer" {
  expect after_decisions(["P1,Ash,2027-01-05,40,A-1 E-1"]) == [:unexplained(:foreign_reference)]
  expect after_decisions(["P1,Elm,2027-01-05,40,"]) == [:unexplained(:nothing_adds_up)]
}

test "an invoice that was always for zero isn't used up" {
  found =
    reconciled(["A-1,Ash,2027-01-01,0", "A-2,Ash,2027-01-02,40"], ["P1,Ash,2027-01-05,40,A-1"])
  expect found.ledger.settled == [[0, 1]] and found.verdicts == [:certain]
}

// Either payment could be for either invoice, and nothing has been recorded.
fn nothing_recorded() -> Reconciliation {
  books = books_of(
    ["A,Ash,2027-01-01,85", "B,Ash,2027-01-02,85"],
    ["P1,Ash,2027-01-05,85,", "P2,Ash,2027-01-06,85,"],
  )
  Reconciliation {
    ledger: Ledger(books),
    verdicts: [:unconfirmed, :unconfirmed],
    references: [Reference {}, Reference {}],
  }
}

test "an alternative can't go beyond a reference that quotes a closed number" {
  var found = nothing_recorded()
  found.references[0] = Reference { named: [0], quotes_closed: true }
  expect found.accepts(0, :uncertain([0], :finished))
    and not found.accepts(0, :uncertain([1], :finished))
}

test "an alternative can't take a document from a certain match" {
  var found = nothing_recorded()
  found.record(0, [0], :certain)
  expect found.accepts(1, :uncertain([1], :finished))
    and not found.accepts(1, :uncertain([0], :finished))
}

test "a match can't be certain if an alternative has one of its documents" {
  var found = nothing_recorded()
  found.record(0, [0], :uncertain([1], :finished))
  found.record(1, [1], :unconfirmed)
  expect found.accepts(1, :uncertain([0], :finished)) and not found.accepts(1, :certain)
}

test "a reference that adds up is certain, even if the customer's search is cut short" {
  found = reconciled(
    ["A-1,Ash,2027-01-01,60", "A-2,Ash,2027-01-02,40"],
    ["P1,Ash,2027-01-10,40,", "P2,Ash,2027-01-11,60,A-1"],
    no_steps,
  )
  expect found.verdicts == [:unconfirmed, :certain]
}

test "a search that's cut short doesn't take the old module's match for a closed number" {
  found = reconciled(
    ["A-1,Ash,2027-01-01,60", "A-2,Ash,2027-01-02,40"],
    ["P1,Ash,2027-01-10,100,A-1 and A-9", "P2,Ash,2027-01-11,40,"],
    no_steps,
  )
  expect found.verdicts == [:unexplained(:closed_number), :unconfirmed]
}

test "the reason is that nothing adds up if there are too many combinations to find a named one" {
  documents: List<Text> = ["A-1,Ash,2027-01-01,60", "A-2,Ash,2027-01-02,7", "A-3,Ash,2027-01-03,40"]
  payments: List<Text> = ["P1,Ash,2027-01-10,107,A-1 A-2 A-3", "P2,Ash,2027-01-11,100,"]
  expect reconciled(documents, payments).verdicts[1] == :unexplained(:named_by_another)
  expect reconciled(documents, payments, no_steps).verdicts[1] == :unexplained(:nothing_adds_up)
}

// There are steps enough to list a payment for one invoice, but not P1's candidates.
fn beside_a_crowded_payment(documents: [Text], payments: [Text]) -> List<Verdict> {
  crowd: List<Text> = List.filled_by(20, i => "N{i},Ash,2027-01-01,{100 + 2 * i}")
  found = reconciled(crowd + documents, ["P1,Ash,2027-01-10,1101,"] + payments, Effort {
    ..usual_effort,
    listing_steps: 100,
  })

  expect found.verdicts[0] == :unconfirmed
  found.verdicts[1..]
}

test "a payment whose candidates weren't all listed competes for whatever it might use" {
  expect beside_a_crowded_payment(["A,Ash,2027-01-10,8"], ["P2,Ash,2027-01-11,8,"])
    == [:unconfirmed]
  expect beside_a_crowded_payment(
    ["A,Ash,2027-01-02,9000", "CN,Ash,2027-01-02,-8000"],
    ["P2,Ash,2027-01-11,9000,"],
  ) == [:unconfirmed]
}

test "a crowded payment doesn't compete for what's too late, too large or named by another" {
  expect beside_a_crowded_payment(["A,Ash,2027-01-11,8"], ["P2,Ash,2027-01-11,8,"]) == [:certain]
  expect beside_a_crowded_payment(["A,Ash,2027-01-02,9000"], ["P2,Ash,2027-01-11,9000,"])
    == [:certain]
  expect beside_a_crowded_payment(
    ["A-1,Ash,2027-01-02,8"],
    ["P2,Ash,2027-01-11,8,A-1", "P3,Ash,2027-01-12,8,A-1"],
  ) == [:uncertain([], :finished), :uncertain([20], :finished)]
}

test "doubt reaches a payment through another that competes with both" {
  // P1 might use A, P2 needs A and B, and P3 needs B.
  expect beside_a_crowded_payment(
    ["A,Ash,2027-01-02,8", "B,Ash,2027-01-11,3"],
    ["P2,Ash,2027-01-11,11,", "P3,Ash,2027-01-12,3,"],
  ) == [:unconfirmed, :unconfirmed]
}

test "a payment for a long statement is matched, but isn't called certain" {
  amounts = List.filled_by(60, i => 1000 + i * i * 7919 % 90_000)
  rows = List.filled_by(60, i => "N{i},Ash,2027-01-01,{amounts[i]}")
  found = reconciled(rows, ["P1,Ash,2027-01-10,{amounts[..40].sum()},"], Effort {
    ..usual_effort,
    listing_steps: 1000,
  })

  expect found.ledger.settled == [List.filled_by(40, i => Size(i))]
  expect found.verdicts == [:unconfirmed]
}

test "a search that's cut short falls back on the old module's matches" {
  found = reconciled(
    ["A,Ash,2027-01-01,60", "B,Ash,2027-01-02,7", "C,Ash,2027-01-03,40"],
    ["P1,Ash,2027-01-10,100,"],
    no_steps,
  )
  expect found.ledger.settled == [[0, 2]] and found.verdicts == [:unconfirmed]
}

test "an old match that ties with a cut-short search's is an alternative" {
  found = reconciled(
    ["A,Ash,2027-01-01,60", "B,Ash,2027-01-02,100", "C,Ash,2027-01-03,40"],
    ["P1,Ash,2027-01-10,100,"],
    no_steps,
  )
  expect found.ledger.settled == [[1]] and found.verdicts == [:uncertain([0, 2], :cut_short)]
}

test "falling back on the old module's matches loses no tie or match that doesn't clash with them" {
  found = reconciled(
    [
      "A,Ash,2027-01-01,60", "B,Ash,2027-01-02,7", "C,Ash,2027-01-03,40", "X,Ash,2027-01-04,20",
      "Y,Ash,2027-01-05,20", "Z,Ash,2027-01-06,35", "CN,Ash,2027-01-07,-2",
    ],
    ["P1,Ash,2027-01-10,100,", "P2,Ash,2027-01-11,20,", "P3,Ash,2027-01-12,33,"],
    no_steps,
  )
  expect found.verdicts == [:unconfirmed, :uncertain([4], :cut_short), :unconfirmed]
  expect found.ledger.settled == [[0, 2], [3], [5, 6]]
}

test "however early a search stops, old matches that are as good make a payment uncertain" {
  for seed in 0..3000 {
    month = model.random_month(u64(seed))
    effort = fewest_steps(seed)
    for old_plan in month.plans() {
      found = Reconciliation(month.books, month.references, old_plan, effort)
      if month.explained(found.ledger.settled) != month.explained(old_plan) { continue }
      for payment, documents in found.ledger.settled {
        expect documents == old_plan[payment] or found.verdicts[payment] is :uncertain(_, _)
      }
    }
  }
}

test "however early a search stops, it explains as much as the old matches that are allowed" {
  for seed in 0..3000 {
    month = model.random_month(u64(seed))
    for plans in [month.plans(), month.plans(with_padded: true)] {
      old_plan = plans[seed % plans.size]
      effort = fewest_steps(seed)
      found = Reconciliation(month.books, month.references, old_plan, effort)
      expect month.explained(found.ledger.settled) >= month.explained(old_plan)
    }
  }
}

test "small months agree with the model" {
  for seed in 0..3000 {
    month = model.random_month(u64(seed))
    found = Reconciliation(month.books, month.references, month.blind_plan(), usual_effort)
    best = month.best_plans()
    expect best.has(found.ledger.settled)
    for payment, documents in found.ledger.settled {
      expect_verdict(found.verdicts[payment], documents, best.map(plan => plan[payment]))
    }
  }
}

// `best` has every match that some best plan gives the payment.
fn expect_verdict(verdict: Verdict, documents: [Size], best: [List<Size>]) {
  others = best.filter(other => other != documents)
  match verdict {
    :certain => expect others.is_empty() and not documents.is_empty()
    :uncertain(other, ending) => expect others.has(other) and ending is :finished
    :unexplained(_) => expect others.is_empty() and documents.is_empty()
    :unconfirmed => panic("the search had steps enough")
  }
}

test "every reason is the model's, unless there are too many combinations to tell" {
  var seen = Set<Reason>()
  for seed in 0..3000 {
    month = model.random_month(u64(seed))
    for effort in [usual_effort, Effort { ..usual_effort, listing_steps: seed % 7 }] {
      found = Reconciliation(month.books, month.references, month.blind_plan(), effort)
      for payment, verdict in found.verdicts {
        :unexplained(reason) = verdict else continue
        _ = seen.add(reason)
        truth = month.reason(payment)
        if effort != usual_effort and reason is :nothing_adds_up | :reference_differs {
          expect reason.text == truth or truth == "what adds up is named by another payment"
          expect (reason is :nothing_adds_up) == month.references[payment].named.is_empty()
        } else {
          expect reason.text == truth
        }
      }
    }
  }

  expect seen == Set.of(Reason.all)
}

test "however early a search stops, what it calls certain or unexplained is so" {
  for seed in 0..3000 {
    month = model.random_month(u64(seed))
    found = Reconciliation(month.books, month.references, month.blind_plan(), fewest_steps(seed))

    best = month.best_plans()
    for payment, documents in found.ledger.settled {
      expect documents.is_empty() or month.allows(payment, documents)
      if found.verdicts[payment] is :certain | :unexplained(_) {
        expect best.all(plan => plan[payment] == documents)
      }
    }
  }
}

test "however early a search stops, an alternative is from a plan that explains as much" {
  var cut_short_ties = 0
  for seed in 0..3000 {
    month = model.random_month(u64(seed))
    plans = month.plans(with_padded: true)
    old_plan = plans[seed % plans.size]
    efforts = [
      Effort { ..usual_effort, listing_steps: seed % 7 },
      Effort { ..usual_effort, choosing_steps: seed % 61 },
      few_steps(seed),
    ]
    for effort in efforts {
      found = Reconciliation(month.books, month.references, old_plan, effort)
      cents = month.explained(found.ledger.settled)
      as_good = plans.filter(plan => month.explained(plan) == cents)
      for payment, verdict in found.verdicts {
        :uncertain(other, _) = verdict else continue
        expect other.is_empty() or month.allows(payment, other)
        expect other != found.ledger.settled[payment]
        expect as_good.any(plan => plan[payment] == other and keeps_certain_matches(plan, found))
        if found.verdicts.has(:unconfirmed) { cut_short_ties += 1 }
      }
    }
  }

  expect cut_short_ties > 500
}

// Says, for each payment, whether all its candidates are listed within the steps.
fn fully_listed(month: model.Month, steps: Int) -> List<Bool> {
  var is_listed = month.references.map(_ => true)
  for customer in customers.all(month.books, month.references) {
    account = customer.account(month.books)
    for at in customer.payments {
      listed = account.candidates(month.books.payments[at], month.references[at], steps)
      is_listed[at] = listed.is_complete
    }
  }

  is_listed
}

test "however early a search stops, a payment fares just as it would with only its rivals" {
  for seed in 0..3000 {
    month = model.random_month(u64(seed))
    effort = Effort { listing_steps: seed % 13, choosing_steps: seed % 61 }
    found = without_old_matches(month, effort)
    is_listed = fully_listed(month, effort.listing_steps)
    for payment, verdict in found.verdicts {
      apart = without_old_matches(month.with_only(month.rivals(payment, is_listed)), effort)
      expect verdict == apart.verdicts[payment]
      expect found.ledger.settled[payment] == apart.ledger.settled[payment]
    }
  }
}

fn keeps_certain_matches(plan: model.Plan, found: Reconciliation) -> Bool {
  every payment, verdict in found.verdicts {
    verdict is not :certain or plan[payment] == found.ledger.settled[payment]
  }
}

const unlimited = Effort { listing_steps: Int.max_value(), choosing_steps: Int.max_value() }

fn without_old_matches(month: model.Month, effort: Effort) -> Reconciliation {
  Reconciliation(month.books, month.references, no_old_matches(month.books), effort)
}

test "customers with 15 to 30 documents agree with the wide model, tie for tie" {
  set_time_limit(120s)
  var certain = 0, uncertain = 0
  for seed in 0..480 {
    month = wide_model.random_month(seed)
    found = without_old_matches(month, unlimited)
    best = wide_model.best(month)
    expect month.explained(found.ledger.settled) == best.cents
    for payment, documents in found.ledger.settled {
      expect best.matches[payment].has(documents)
      expect_verdict(found.verdicts[payment], documents, best.matches[payment])
    }

    certain += found.verdicts.count(verdict => verdict is :certain)
    uncertain += found.verdicts.count(verdict => verdict is :uncertain(_, _))
  }

  expect certain > 1000 and uncertain > 400
}

test "with 15 to 30 documents and limited steps, what's called certain or unexplained is so" {
  set_time_limit(120s)
  for seed in 480..720 {
    month = wide_model.random_month(seed)
    best = wide_model.best(month)
    efforts = [
      usual_effort,
      Effort { ..usual_effort, listing_steps: 1 << (seed % 17) },
      Effort { listing_steps: 100_000, choosing_steps: 1 << (seed % 13) },
    ]
    for effort in efforts {
      found = without_old_matches(month, effort)
      for payment, documents in found.ledger.settled {
        expect documents.is_empty() or month.allows(payment, documents)
        match found.verdicts[payment] {
          :certain | :unexplained(_) => expect best.matches[payment] == [documents]
          :uncertain(other, _) =>
            expect other != documents and (other.is_empty() or month.allows(payment, other))
          :unconfirmed => {}
        }
      }
    }
  }
}
