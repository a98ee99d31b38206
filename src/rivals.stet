// Splits one customer's payments into groups that compete, and chooses for each group with steps of
// its own. So a search that's cut short only puts its own group in doubt.
import graph { UnionFind }
import ./account { Pool }
import ./choice { Contender, Explanation }

// `unlisted` is none if the contender has all of the payment's candidates. Otherwise it has the
// pools that the rest might draw on.
pub data Entrant { contender: Contender, unlisted: List<Size>? }

// `is_complete` is false if the steps ran out in listing or choosing for any of the payment's
// group.
pub data Outcome { explanation: Explanation, is_complete: Bool }

// Returns an outcome for each entrant.
pub fn choose(pools: [Pool], entrants: [Entrant], steps: Int) -> List<Outcome> {
  var outcomes = Map<Size, Outcome>()
  for group in groups(entrants) {
    chosen = choice.choose(pools, group.map(at => entrants[at].contender), steps)
    is_complete = chosen.is_complete and group.all(at => entrants[at].unlisted is none)
    for i, at in group {
      outcomes[at] = Outcome { explanation: chosen.explanations[i], is_complete }
    }
  }

  List.filled_by(entrants.size, at => outcomes[Size(at)])
}

// Returns the positions of each group's entrants, in order. Two that draw on one pool compete,
// since either may have its oldest document.
fn groups(entrants: [Entrant]) -> List<List<Size>> {
  // The entrants are numbered first, and then the pools.
  var linked = UnionFind()
  for at, entrant in entrants {
    for pool in entrant.pools() { _ = linked.union(at, entrants.size + pool) }
  }

  labels = linked.labels(entrants.size)
  List.filled_by(entrants.size, at => Size(at)).group_by(at => labels[at]).values()
}

fn Entrant.pools(self) -> List<Size> {
  listed = @contender.candidates.flat_map(candidate => candidate.map(demand => demand.pool))
  listed + (@unlisted else [])
}
