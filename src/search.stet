// Chooses logs by a fragment of their names.
import unicode
import extra/fuzzy

// Case and spaces don't count.
fn letters_of(text: Str) -> List<Char> {
  unicode.lower(text).char_list().filter(letter => letter != ' ')
}

// Whether crossing out some of `name` can leave just `typed`.
spec fn in_order(typed: [Char], name: [Char]) -> Bool {
  decreases name.size

  if typed.size == 0 { return true }
  if name.size == 0 { return false }
  in_order(typed, name[1..]) or (typed[0] == name[0] and in_order(typed[1..], name[1..]))
}

// This is why it's safe to match each letter at the first chance.
proof fn rest_is_in_order(typed: [Char], name: [Char]) {
  require typed.size > 0
  decreases name.size

  claim if in_order(typed, name) { in_order(typed[1..], name) }

  if name.size > 0 { rest_is_in_order(typed, name[1..]) }
}

fn has_in_order(typed: [Char], name: [Char]) -> Bool {
  claim result == in_order(typed, name)

  var matched: Size = 0
  for at, letter in name {
    invariant in_order(typed, name) == in_order(typed[matched..], name[at..])

    if matched < typed.size and typed[matched] == letter {
      proof rest_is_in_order(typed[matched..], name[at + 1..])
      matched += 1
    }
  }

  matched == typed.size
}

// Higher is better. A whole name always wins, so that every log can be chosen.
fn rank(name: Str, fragment: Str, query: fuzzy.Query) -> (Bool, Bool, Int) {
  (name == fragment, name.cut_last('.').0 == fragment, query.score(name) else Int.min_value())
}

// Returns the names that match, best first. Ties go to the name that sorts last, which is the
// newest if names start with a date.
pub fn offers(names: [Text], fragment: Str) -> List<Text> {
  claim every name in result {
    names.has(name) and in_order(letters_of(fragment), letters_of(name))
  }

  claim every name in names {
    if in_order(letters_of(fragment), letters_of(name)) { result.has(name) }
  }

  // extra/fuzzy only ranks them, since it would also take words out of order, and other accents.
  typed = letters_of(fragment)
  query = fuzzy.query(unicode.lower(fragment))
  var matches = names.filter(name => has_in_order(typed, letters_of(name)))
  matches.sort_by(name => (rank(name, fragment, query), name[..]))
  matches.reverse()
  matches
}
