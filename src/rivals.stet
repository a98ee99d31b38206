// Splits one customer's payments into groups that compete, and chooses for each group with steps of
// its own. So a search that's cut short only puts its own group in doubt.
import graph { UnionFind }
import ./account { Pool }
import ./choice { Contender, Explanation }
import ./positions

// `unlisted` is none if the contender has all of the payment's candidates. Otherwise it has the
// pools that the rest might draw on.
pub data Entrant { contender: Contender, unlisted: List<Size>? }

// `is_complete` is false if the steps ran out in listing or choosing for any of the payment's
// group.
pub data Outcome { explanation: Explanation, is_complete: Bool }

// Returns an outcome for each entrant.
pub fn choose(pools: [Pool], entrants: [Entrant], steps: Int) -> List<Outcome> {
  claim result.size == entrants.size
  claim every group in groups(entrants) {
    own = choose_for(group, pools, entrants, steps)
    every i, at in group { result[at] == own[i] }
  }

  all = groups(entrants)
  chosen = all.map(group => choose_for(group, pools, entrants, steps))
  var outcomes = Map<Size, Outcome>()
  for done, group in all {
    invariant every earlier in 0..done {
      every i, at in all[earlier] { outcomes.get(at) == chosen[earlier][i] }
    }

    for i, at in group { outcomes[at] = chosen[done][i] }
  }

  List.filled_by(entrants.size, at => outcomes[Size(at)])
}

// Returns an outcome for each of the group's entrants.
fn choose_for(group: [Size], pools: [Pool], entrants: [Entrant], steps: Int) -> List<Outcome> {
  claim result.size == group.size

  // The choice is made among all the group's candidates, and what it finds is all passed on.
  claim last choice.choose(_, contenders, _) returned chosen
    and contenders == group.map(at => entrants[at].contender)
    and every i, outcome in result {
      outcome.explanation == chosen.explanations[i]
        and outcome.is_complete
          == (chosen.is_complete and every at in group { entrants[at].unlisted is none })
    }

  chosen = choice.choose(pools, group.map(at => entrants[at].contender), steps)
  if chosen.explanations.size != group.size { panic("the choice left out a payment") }
  is_complete = chosen.is_complete and group.all(at => entrants[at].unlisted is none)
  chosen.explanations.map(explanation => Outcome { explanation, is_complete })
}

// Returns the positions of each group's entrants, in order.
fn groups(entrants: [Entrant]) -> List<List<Size>> {
  // Every entrant is in a group, and only once.
  claim every at in 0..entrants.size {
    any group in result { group.has(at) }
  }

  claim every group in result {
    positions.is_rising(group) and every at in group { at < entrants.size }
  }

  claim every i, group in result {
    every earlier in result[..i] {
      every at in group { not earlier.has(at) }
    }
  }

  // Nothing that a group's payments could use is open to a payment outside it.
  claim every group in result {
    every at in group {
      every other, entrant in entrants {
        every pool in entrant.pools() {
          if entrants[at].pools().has(pool) { group.has(other) }
        }
      }
    }
  }

  labels = group_labels(entrants.map(entrant => entrant.pools()))
  var by_label = Map<Size, List<Size>>()
  for at, label in labels {
    invariant every done in 0..at {
      by_label.get(labels[done]) is some(group) and group.has(done)
    }

    invariant every key, group in by_label {
      positions.is_rising(group) and every done in group { done < at and labels[done] == key }
    }

    by_label.get_or_insert(label, []).push(at)
  }

  by_label.values()
}

// `wanted` has each payment's pools. Two payments that draw on one pool compete, since either may
// have its oldest document, so they get the same label.
fn group_labels(wanted: [List<Size>]) -> List<Size> {
  claim result.size == wanted.size
  claim every at, pools in wanted {
    every other, others in wanted {
      every pool in others {
        if pools.has(pool) { result[at] == result[other] }
      }
    }
  }

  // The payments are numbered first, and then the pools.
  var linked = UnionFind()
  for at, pools in wanted {
    for i, pool in pools {
      invariant every done in 0..at { is_linked(linked, done, wanted[done], wanted.size) }
      invariant is_linked(linked, at, pools[..i], wanted.size)

      _ = linked.union(at, wanted.size + pool)
    }
  }

  linked.labels(wanted.size)
}

spec fn is_linked(linked: UnionFind, at: Int, pools: [Size], first_pool: Int) -> Bool {
  every pool in pools {
    linked.smallest_in_set(at) == linked.smallest_in_set(first_pool + pool)
  }
}

fn Entrant.pools(self) -> List<Size> {
  claim every candidate in @contender.candidates {
    every demand in candidate { result.has(demand.pool) }
  }

  claim if @unlisted is some(pools) {
    every pool in pools { result.has(pool) }
  }

  listed = @contender.candidates.flat_map(candidate => candidate.map(demand => demand.pool))
  listed + (@unlisted else [])
}
