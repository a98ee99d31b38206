// What each payment's reference says. The old module finds the open numbers in it, and this one
// guesses whether it also quotes a number that's closed.
import unicode
import ./books { Books }

// `named` has the positions of the open documents that it names, in order.
pub data Reference { named: List<Size> = [], quotes_closed: Bool = false }

// A payment that quotes a closed number can't be given anything that it doesn't name.
pub fn Reference.permits(self, documents: [Size]) -> Bool {
  claim result == (not @quotes_closed or every at in documents { @named.has(at) })

  not @quotes_closed or documents.all(at => @named.has(at))
}

// `named` has the old module's reading of each payment's reference.
pub fn all(books: Books, named: [List<Size>]) -> List<Reference> {
  var prefixes = Set.of<Text>(["invoice"])
  prefixes.extend(books.documents.filter_map(document => first_letters(document.number)))

  List.filled_by(books.payments.size, at => {
    open = Set.of(named[at].flat_map(document => runs_in(books.documents[document].number)))
    quotes_closed = has_other_number(runs_in(books.payments[at].reference), prefixes, open)
    Reference { named: named[at], quotes_closed }
  })
}

// Says whether a prefix is followed by digits that aren't among the `open` numbers' runs.
fn has_other_number(runs: [Run], prefixes: Set<Text>, open: Set<Run>) -> Bool {
  any at in 1..runs.size {
    runs[at - 1] is :letters(word)
      and prefixes.has(word)
      and runs[at] is :digits(_)
      and not open.has(runs[at])
  }
}

fn first_letters(number: Str) -> Text? {
  key = unicode.name_key(number)
  (letters, _) = unicode.split_prefix_where(key, c => kind_of(c) is :letter)
  if letters.is_empty() { none } else { letters }
}

// Letters are in lower case, and digits have no leading zeros.
type Run = letters(Text) | digits(List<Int>)

fn runs_in(text: Str) -> List<Run> {
  chars = unicode.name_key(text).char_list()
  chars.chunks_by(c => kind_of(c)).filter_map(run => {
    match kind_of(run[0]) {
      :letter => Run.letters(run.map(c => "{c}").join(""))
      :digit => {
        digits = run.filter_map(c => unicode.digit_value(c))
        Run.digits(digits[(digits.find_where(digit => digit != 0) else digits.size)..])
      }
      :separator => none
    }
  })
}

type Kind = letter | digit | separator

// An accent or a vowel sign is part of its word.
fn kind_of(c: Char) -> Kind {
  if unicode.is_digit(c) { return :digit }
  is_mark = unicode.category(c) is :nonspacing_mark | :spacing_mark
  if unicode.is_letter(c) or is_mark { :letter } else { :separator }
}
