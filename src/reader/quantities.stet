// Tells which headings, or which PIDs, name the time, the coolant or the ambient.
import ./wording { with_parts, words_of }

const not_temperatures: List<Text> = ["pressure", "humidity", "level"]

// A column is recognized by any one of the keywords in its heading, unless another word rules it
// out.
pub table Quantity | keywords: List<Text>                        | ruled_out_by: List<Text> {
  time             | ["time", "timestamp", "seconds", "elapsed"] | []
  coolant          | ["coolant", "ect"]                          | not_temperatures
  ambient          | ["ambient", "outside"]                      | not_temperatures
}

fn has_word(heading: Str, wanted: [Text]) -> Bool {
  words_of(heading).any(word => wanted.has(word))
}

fn search(headings: [Text], quantity: Quantity, by_parts: Bool) -> List<Size> {
  var found = List<Size>()
  for index, heading in headings {
    parted = with_parts(heading)
    if not has_word(if by_parts { parted } else { heading }, quantity.keywords) { continue }
    if not has_word(parted, quantity.ruled_out_by) { found.push(index) }
  }

  found
}

// Returns the indexes of the headings that name the quantity. Whole words come first, so that a
// runTime column is ignored beside time_s.
pub fn fitting(headings: [Text], quantity: Quantity) -> List<Size> {
  by_words = search(headings, quantity, by_parts: false)
  if by_words.is_empty() { search(headings, quantity, by_parts: true) } else { by_words }
}
