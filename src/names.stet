// Works out which customer a name stands for. Names are compared by their keys, which ignore case,
// outer spaces and how an accent is encoded.
import unicode { name_key }
import ./books { Name }

// The bank keeps only this many characters of a payer's name.
const bank_name_length = 18

// The name is cut before its case is dropped, which can change its length, as from ß to ss.
fn cut_key(name: Str) -> Text {
  name_key(unicode.first_graphemes(unicode.trim(name), bank_name_length))
}

// Returns each customer's name as it's first spelled, under its own key and that of its cut.
pub fn spellings_of(customers: [Name]) -> Map<Text, Name> {
  // A full name is always its own customer's.
  claim every customer in customers {
    result.get(name_key(customer)) is some(name) and name_key(name) == name_key(customer)
  }

  // A cut name is recognized if no other customer could have sent it.
  claim every customer in customers {
    if is_only_sender(customers, customer, cut_key(customer)) {
      result.get(cut_key(customer)) is some(name) and name_key(name) == name_key(customer)
    }
  }

  // Nothing else is, so a name is never changed to one customer's if it may be another's.
  claim every key, name in result {
    customers.has(name) and (name_key(name) == key or is_only_sender(customers, name, key))
  }

  full_names = first_spellings(customers)
  cuts = owners_of_cuts(customers)
  var spellings = copy full_names
  for cut, owner in cuts {
    invariant every key, name in full_names { spellings.get(key) == name }
    invariant every key, name in spellings {
      customers.has(name) and (full_names.has(key) or cuts.get(key) == Owner.only(name_key(name)))
    }

    invariant every key, other in cuts { _rest.has(key) or other is :several or spellings.has(key) }

    if owner is :only(key) and not full_names.has(cut) { spellings[cut] = full_names[key] }
  }

  spellings
}

// A payment under a name with this key could be from `customer`, and from no other.
spec fn is_only_sender(customers: [Name], customer: Name, key: Text) -> Bool {
  senders = customers.filter(name => name_key(name) == key or cut_key(name) == key)
  not senders.is_empty() and every sender in senders { name_key(sender) == name_key(customer) }
}

// Banks often put a name in capitals, so names that differ only in case are one customer's.
pub fn first_spelling(edit spellings: Map<Text, Name>, name: Name) -> Name {
  spellings.get_or_insert(name_key(name), name)
}

// Returns the names that next month's invoices file has to list, beside the `open` ones that still
// have a document. Without them, a name that two customers could send would become one's.
pub fn to_remember(customers: [Name], open: [Name]) -> List<Name> {
  claim every name in result { customers.has(name) }

  // Whoever could send another's cut still could next month, so it doesn't become the other's.
  claim every name in customers {
    every other in customers {
      if name_key(name) != name_key(other) and could_send(name, cut_key(other)) {
        any kept in open + result {
          name_key(kept) == name_key(name) and could_send(kept, cut_key(other))
        }
      }
    }
  }

  cuts = owners_of_cuts(customers)
  contested = Set.of(customers.filter(name => is_contested(cuts, name)).map(name => name_key(name)))
  var listed = Set.of(open.map(name => name_key(name)))
  var listed_cuts = Set.of(open.map(name => (name_key(name), cut_key(name))))
  var names = List<Name>()
  for at, name in customers {
    invariant every key in listed {
      any kept in open + names { name_key(kept) == key }
    }

    invariant every pair in listed_cuts {
      listed.has(pair.0)
        and any kept in open + names { name_key(kept) == pair.0 and cut_key(kept) == pair.1 }
    }

    invariant every earlier in customers[..at] {
      if is_contested(cuts, earlier) { listed.has(name_key(earlier)) }
    }

    invariant every earlier in customers[..at] {
      if cuts[cut_key(earlier)] is :several {
        listed_cuts.has((name_key(earlier), cut_key(earlier)))
      }
    }

    (key, cut) = (name_key(name), cut_key(name))

    // A second spelling is only needed if it has a cut of its own, and that one is shared.
    is_needed = if listed.has(key) { cuts[cut] is :several } else { contested.has(key) }
    if is_needed and listed_cuts.add((key, cut)) {
      _ = listed.add(key)
      names.push(name)
    }
  }

  names
}

spec fn could_send(customer: Name, key: Text) -> Bool {
  name_key(customer) == key or cut_key(customer) == key
}

// Says whether another customer's cut is the same as this name, or as its cut.
fn is_contested(cuts: Map<Text, Owner>, name: Name) -> Bool {
  key = name_key(name)
  cuts[cut_key(name)] is :several or (cuts.get(key) is some(owner) and owner != Owner.only(key))
}

fn first_spellings(customers: [Name]) -> Map<Text, Name> {
  claim every customer in customers { result.has(name_key(customer)) }
  claim every key, name in result { name_key(name) == key and customers.has(name) }

  var spellings = Map<Text, Name>()
  for customer in customers { _ = first_spelling(edit spellings, customer) }

  spellings
}

// Whose name a cut is from. If it's several customers', a guess could settle the wrong invoice.
type Owner = only(key: Text) | several

fn owners_of_cuts(customers: [Name]) -> Map<Text, Owner> {
  claim lists_cuts(result, customers)

  var cuts = Map<Text, Owner>()
  for at, customer in customers {
    invariant lists_cuts(cuts, customers[..at])

    sole_owner = Owner.only(name_key(customer))
    edit owner = cuts.get_or_insert(cut_key(customer), sole_owner)
    if owner != sole_owner { owner = :several }
  }

  cuts
}

// Every customer's cut is listed, and nothing else. It's `several` just if two of them share it.
spec fn lists_cuts(cuts: Map<Text, Owner>, customers: [Name]) -> Bool {
  (every customer in customers {
    cuts.get(cut_key(customer)) is some(owner)
      and (owner is :several or (owner is :only(key) and key == name_key(customer)))
  })
    and every cut, owner in cuts {
      match owner {
        :only(key) => any name in customers { cut_key(name) == cut and name_key(name) == key }
        :several => any a in customers {
          any b in customers {
            cut_key(a) == cut and cut_key(b) == cut and name_key(a) != name_key(b)
          }
        }
      }
    }
}
