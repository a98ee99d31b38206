// Lists the ways to make up a sum from some amounts, which may be negative or repeat.

// Amounts in cents, largest first. It doesn't say which of several equal amounts are meant, so five
// out of twenty identical invoices are one combination, and not 15,504.
pub type Combination = List<Int>

// `is_complete` is false if the search stopped early, so that there may be other combinations.
pub data Listing { combinations: List<Combination>, is_complete: Bool }

// Finding one combination is often far quicker than listing them all.
pub type Extent = all | first

// Lists the combinations that add up to `target`, shortest first. It leaves out any with a part
// that adds up to nothing, since an invoice and the credit note that cancels it would fit any
// payment.
pub fn adding_up_to(target: Int, amounts: [Int], steps: Int, extent: Extent = :all) -> Listing {
  if target == 0 { return Listing { combinations: [[]], is_complete: true } }

  var search = Search(amounts, steps)
  for size in 1..=amounts.size {
    if not search.list(target, size, extent) {
      return Listing { combinations: search.found, is_complete: false }
    }
  }

  Listing { combinations: search.found, is_complete: true }
}

// Lists the combinations of neighboring amounts that add up to `target`, earliest first. It's quick
// however long they are, but unlike `adding_up_to`, it keeps those with a part that cancels out.
pub fn runs_adding_up_to(target: Int, amounts: [Int]) -> List<Combination> {
  var runs = Set<Combination>(), start_by_total = Map.of_pairs([(0, 0)]), total = 0
  for at, amount in amounts {
    total += amount
    if start_by_total.get(total - target) is some(start) {
      _ = runs.add(amounts[start..at + 1].sorted_by(each => -each))
    }

    start_by_total[total] = at + 1
  }

  runs.keys()
}

type Search {
  amounts: List<Int>,  // Largest first.
  totals: List<Int>,   // totals[n] is the sum of the first n amounts.
  steps_left: Int,
  found: List<Combination> = [],
}

fn Search.new(unsorted: [Int], steps: Int) -> Search {
  amounts = unsorted.sorted_by(amount => -amount)
  var totals: List<Int> = [0]
  for at, amount in amounts { totals.push(totals[at] + amount) }
  Search { amounts, totals, steps_left: steps }
}

// Finds the combinations of exactly `size` amounts. Returns false if it stops early.
fn Search.list(edit self, target: Int, size: Int, extent: Extent) -> Bool {
  var picked = List<Int>(), from = 0, rest = target
  loop {
    if picked.size == size {
      @keep(picked.map(at => @amounts[at]))
      if extent is :first { return false }
    } else if @next_pick(from, size - picked.size, rest) is some(at) {
      if @steps_left <= 0 { return false }
      @steps_left -= 1
      picked.push(at)
      rest -= @amounts[at]
      from = at + 1
      continue
    }

    // Take back the last pick. An equal amount in its place would only repeat what it found.
    last = picked.pop() else return true
    rest += @amounts[last]
    from = @first_at_most(last + 1, @amounts[last] - 1)
  }
}

// Returns the first position, at or after `from`, where `count` amounts that add up to `rest` could
// begin. When `count` is 1, the amount there is exactly `rest`.
fn Search.next_pick(self, from: Int, count: Int, rest: Int) -> Int? {
  end = @amounts.size
  if from + count > end { return none }

  smallest_others = @totals[end] - @totals[end - count + 1]
  at = @first_at_most(from, rest - smallest_others)
  if at + count <= end and @totals[at + count] - @totals[at] >= rest { at } else { none }
}

fn Search.first_at_most(self, from: Int, most: Int) -> Int {
  from + @amounts[from..].partition_point(amount => amount > most)
}

// A combination has a part that cancels out just when it contains a shorter one, which has been
// found already. Those comparisons count as steps, and that also keeps the list short enough to
// choose from.
fn Search.keep(edit self, take combination: Combination) {
  @steps_left -= @found.size
  if not @found.any(shorter => contains(combination, shorter)) { @found.push(combination) }
}

fn contains(whole: Combination, part: Combination) -> Bool {
  var matched = 0
  for amount in whole {
    if part.get(matched) == amount { matched += 1 }
  }

  matched == part.size
}
