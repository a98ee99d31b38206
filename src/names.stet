// Works out which customer a name stands for. Names are compared by their keys, which ignore case,
// outer spaces and how an accent is encoded.
import unicode { name_key }
import ./books { Name }

// The bank keeps only this many characters of a payer's name.
const bank_name_length = 18

// The name is cut before its case is dropped, which can change its length, as from ß to ss.
fn cut_key(name: Str) -> Text {
  name_key(unicode.first_graphemes(unicode.trim(name), bank_name_length))
}

// The table in which names are looked up. Under each key that it knows, it has the name to use.
pub type Directory { names: Map<Text, Name> }

// `listed` has the names in the invoices file. Each customer is entered as first spelled there,
// under the key of their full name and that of its cut.
pub fn Directory.new(listed: [Name]) -> Directory {
  // A full name is always its own customer's.
  claim every customer in listed {
    result.names.get(name_key(customer)) is some(name) and name_key(name) == name_key(customer)
  }

  // A cut name is recognized if no other customer could have sent it.
  claim every customer in listed {
    if is_only_sender(listed, customer, cut_key(customer)) {
      result.names.get(cut_key(customer)) is some(name) and name_key(name) == name_key(customer)
    }
  }

  // Nothing else is, so a name is never changed to one customer's if it may be another's.
  claim every key, name in result.names {
    listed.has(name) and (name_key(name) == key or is_only_sender(listed, name, key))
  }

  full_names = full_names_by_key(listed)
  cuts = owners_of_cuts(listed)
  var names = copy full_names
  for cut, owner in cuts {
    invariant every key, name in full_names { names.get(key) == name }
    invariant every key, name in names {
      listed.has(name) and (full_names.has(key) or cuts.get(key) == Owner.only(name_key(name)))
    }

    invariant every key, other in cuts { _rest.has(key) or other is :several or names.has(key) }

    if owner is :only(key) and not full_names.has(cut) { names[cut] = full_names[key] }
  }

  Directory { names }
}

// A payment under a name with this key could be from `customer`, and from no other.
spec fn is_only_sender(customers: [Name], customer: Name, key: Text) -> Bool {
  senders = customers.filter(name => name_key(name) == key or cut_key(name) == key)
  not senders.is_empty() and every sender in senders { name_key(sender) == name_key(customer) }
}

// Returns the customer's full name as first spelled, whether `written` is in capitals or is the
// bank's cut of it. A name that stands for no customer is entered as it's written, so that it has
// one spelling too.
pub fn Directory.look_up(edit self, written: Name) -> Name {
  @names.get_or_insert(name_key(written), written)
}

fn full_names_by_key(listed: [Name]) -> Map<Text, Name> {
  claim every customer in listed { result.has(name_key(customer)) }
  claim every key, name in result { name_key(name) == key and listed.has(name) }

  var names = Map<Text, Name>()
  for name in listed { _ = names.get_or_insert(name_key(name), name) }

  names
}

// Returns those of the `listed` names that next month's invoices file needs a row for, beside the
// `open` ones that still have a document. Without them, a name that two customers could send would
// become one's.
pub fn to_remember(listed: [Name], open: [Name]) -> List<Name> {
  claim every name in result { listed.has(name) }

  // Whoever could send another's cut still could next month, so it doesn't become the other's.
  claim every name in listed {
    every other in listed {
      if name_key(name) != name_key(other) and could_send(name, cut_key(other)) {
        any kept in open + result {
          name_key(kept) == name_key(name) and could_send(kept, cut_key(other))
        }
      }
    }
  }

  cuts = owners_of_cuts(listed)
  contested = Set.of(listed.filter(name => is_contested(cuts, name)).map(name => name_key(name)))
  var known = Known(open), names = List<Name>()
  for at, name in listed {
    invariant known.is_from(open + names)
    invariant every earlier in listed[..at] {
      if is_contested(cuts, earlier) { known.customers.has(name_key(earlier)) }
    }

    invariant every earlier in listed[..at] {
      if cuts[cut_key(earlier)] is :several {
        known.cuts.has((name_key(earlier), cut_key(earlier)))
      }
    }

    (key, cut) = (name_key(name), cut_key(name))

    // A customer whose name or cut is another's cut has to stay known, as first spelled.
    would_lose_customer = contested.has(key) and not known.customers.has(key)

    // A shared cut has to stay shared, even if only a second spelling has it, as with ß and SS.
    would_lose_cut = cuts[cut] is :several and not known.cuts.has((key, cut))
    if would_lose_customer or would_lose_cut {
      _ = known.customers.add(key)
      _ = known.cuts.add((key, cut))
      names.push(name)
    }
  }

  names
}

// What a run next month would learn from some names: each customer's key, and that key with the
// cut of each of their spellings.
data Known { customers: Set<Text>, cuts: Set<(Text, Text)> }

fn Known.new(names: [Name]) -> Known {
  Known {
    customers: Set.of(names.map(name => name_key(name))),
    cuts: Set.of(names.map(name => (name_key(name), cut_key(name)))),
  }
}

spec fn Known.is_from(self, names: [Name]) -> Bool {
  (every key in @customers {
    any name in names { name_key(name) == key }
  })
    and every pair in @cuts {
      any name in names { name_key(name) == pair.0 and cut_key(name) == pair.1 }
    }
}

spec fn could_send(customer: Name, key: Text) -> Bool {
  name_key(customer) == key or cut_key(customer) == key
}

// Says whether another customer's cut is the same as this name, or as its cut.
fn is_contested(cuts: Map<Text, Owner>, name: Name) -> Bool {
  key = name_key(name)
  cuts[cut_key(name)] is :several or (cuts.get(key) is some(owner) and owner != Owner.only(key))
}

// Whose name a cut is from. If it's several customers', a guess could settle the wrong invoice.
type Owner = only(key: Text) | several

fn owners_of_cuts(customers: [Name]) -> Map<Text, Owner> {
  claim lists_cuts(result, customers)

  var cuts = Map<Text, Owner>()
  for at, customer in customers {
    invariant lists_cuts(cuts, customers[..at])

    sole_owner = Owner.only(name_key(customer))
    edit owner = cuts.get_or_insert(cut_key(customer), sole_owner)
    if owner != sole_owner { owner = :several }
  }

  cuts
}

// Every customer's cut is listed, and nothing else. It's `several` just if two of them share it.
spec fn lists_cuts(cuts: Map<Text, Owner>, customers: [Name]) -> Bool {
  (every customer in customers {
    cuts.get(cut_key(customer)) is some(owner)
      and (owner is :several or (owner is :only(key) and key == name_key(customer)))
  })
    and every cut, owner in cuts {
      match owner {
        :only(key) => any name in customers { cut_key(name) == cut and name_key(name) == key }
        :several => any a in customers {
          any b in customers {
            cut_key(a) == cut and cut_key(b) == cut and name_key(a) != name_key(b)
          }
        }
      }
    }
}
