const plenty = 1_000_000

fn all_for(target: Int, amounts: [Int]) -> List<Combination> {
  listing = adding_up_to(target, amounts, plenty)
  expect listing.is_complete
  listing.combinations
}

expect all_for(100, [60, 40, 100]) == [[100], [60, 40]]
expect all_for(100, [120, -20, 99]) == [[120, -20]]
expect all_for(-5, [10, -15]) == [[10, -15]]
expect all_for(100, [100, 50, -50, 0]) == [[100]]
expect all_for(100, []).is_empty()
expect all_for(15, List.filled(2000, 5)) == [[5, 5, 5]]

expect runs_adding_up_to(7, [1, 8, -2, 7, 3, 4, 3]) == [[8, 1, -2], [7], [4, 3]]
expect runs_adding_up_to(7, [3, 1, 4]).is_empty()

type Small = Int where -6 <= it <= 9
type Few = List<Small> where it.size <= 8

fn subsets(amounts: [Int]) -> List<List<Int>> {
  var all: List<List<Int>> = [[]]
  for amount in amounts { all += all.map(subset => subset + [amount]) }
  all
}

test "the list is what trying every subset gives" (target: Small, few: Few) {
  amounts: List<Int> = few.map(amount => Int(amount))
  expected = subsets(amounts.sorted().reversed()).filter(subset => {
    subset.sum() == target and subsets(subset).all(part => part.is_empty() or part.sum() != 0)
  })

  expect all_for(target, amounts).sorted() == Set.of(expected).keys().sorted()
}

test "a list that lacks something says so" (target: Small, few: Few, steps: u8) {
  amounts: List<Int> = few.map(amount => Int(amount))
  listing = adding_up_to(target, amounts, steps % 16)
  all = all_for(target, amounts)
  expect listing.combinations == all.first_items(listing.combinations.size)
  expect listing.combinations == all or not listing.is_complete
}

test "asking for the first combination finds it just as soon" (target: Small, few: Few, steps: u8) {
  amounts: List<Int> = few.map(amount => Int(amount))
  expect adding_up_to(target, amounts, steps % 16, :first).combinations
    == adding_up_to(target, amounts, steps % 16).combinations.first_items(1)
}

test "a hopeless search stops" {
  expect not adding_up_to(4001, List.filled_by(100, i => 2 * i + 2), 10_000).is_complete
}
