// Chooses logs by a fragment of their names.
import unicode
import extra/fuzzy

// Whether the name has the fragment's characters in order. Spaces and case don't count.
pub spec fn has_letters(name: Str, fragment: Str) -> Bool {
  in_order(fragment.chars.remaining().filter(char => char != ' '), name.chars.remaining())
}

// Unicode's case folding, except that İ is a capital i too.
spec fn same_letter(a: Char, b: Char) -> Bool {
  unicode.fold_char(unicode.lower_char(a)) == unicode.fold_char(unicode.lower_char(b))
}

// Whether crossing out some of `name` can leave just `typed`.
spec fn in_order(typed: [Char], name: [Char]) -> Bool {
  decreases name.size

  if typed.size == 0 { return true }
  if name.size == 0 { return false }
  in_order(typed, name[1..]) or (same_letter(typed[0], name[0]) and in_order(typed[1..], name[1..]))
}

// This is why it's safe to match each letter at the first chance.
proof fn rest_is_in_order(typed: [Char], name: [Char]) {
  require typed.size > 0
  decreases name.size

  claim if in_order(typed, name) { in_order(typed[1..], name) }

  if name.size > 0 { rest_is_in_order(typed, name[1..]) }
}

// This goes a character at a time, since unicode.lower spells Σ by its place in a word.
fn without_case(letter: Char) -> Char { unicode.fold_char(unicode.lower_char(letter)) }

fn has_in_order(typed: [Char], name: [Char]) -> Bool {
  claim result == in_order(typed, name)

  var matched: Size = 0
  for at, letter in name {
    invariant in_order(typed, name) == in_order(typed[matched..], name[at..])

    if matched < typed.size and without_case(typed[matched]) == without_case(letter) {
      proof rest_is_in_order(typed[matched..], name[at + 1..])
      matched += 1
    }
  }

  matched == typed.size
}

fn is_match(name: Str, fragment: Str) -> Bool {
  claim result == has_letters(name, fragment)

  has_in_order(fragment.char_list().filter(letter => letter != ' '), name.char_list())
}

fn is_whole(name: Str, fragment: Str) -> Bool {
  is_match(name, fragment) and is_match(fragment, name)
}

// How well a name fits a fragment. Higher is better, and an earlier field outweighs the later ones.
type Rank {
  is_exact: Bool,
  is_exact_stem: Bool,  // The stem is the name without its .csv.
  is_whole: Bool,       // The name or its stem was typed in full, in any case and with any spaces.
  score: Int,
}

Rank is Ordered

// A name that's typed exactly always wins. But the prompt reads several spaces as one, so a name
// with a double space can't be typed exactly, and may always lose to its twin.
fn rank(name: Str, fragment: Str, query: fuzzy.Query) -> Rank {
  stem = name.cut_last('.').0
  Rank {
    is_exact: name == fragment,
    is_exact_stem: stem == fragment,
    is_whole: is_whole(name, fragment) or is_whole(stem, fragment),
    score: query.score(name) else Int.min_value(),
  }
}

// Returns the names that match, best first. Ties go to the name that sorts last, which is the
// newest if names start with a date.
pub fn offers(names: [Text], fragment: Str) -> List<Text> {
  claim every name in result { names.has(name) and has_letters(name, fragment) }
  claim every name in names {
    if has_letters(name, fragment) { result.has(name) }
  }

  // No log is offered twice.
  claim every name in result { result.count_of(name) == names.count_of(name) }

  // A name that's typed exactly is the one that's chosen.
  claim if result.has(fragment) { result[0] == fragment }

  // extra/fuzzy only ranks them, since it would also take words out of order, and other accents.
  query = fuzzy.query(unicode.lower(fragment))
  var matches = names.filter(name => is_match(name, fragment))
  matches.sort_by(name => (rank(name, fragment, query), name[..]))
  matches.reverse()
  matches
}
