// Splits a heading into words. A PID and a unit cell are read as a heading is.

// Returns the runs of ASCII letters, in lower case.
pub fn words_of(heading: Str) -> List<Text> {
  var letters = ""
  for byte in heading.bytes {
    letters.push(if byte.is_letter() { byte.lower_ascii() } else { ' ' })
  }

  letters.words().map(word => Text(word))
}

// Returns the heading, and then the same with a space wherever a capital follows a small letter. So
// both `coolantTempF` and its parts, coolant, Temp and F, are words of the result.
pub fn with_parts(heading: Str) -> Text {
  var text = "{heading} ", follows_small = false
  for char in heading.chars {
    if follows_small and char is 'A'..='Z' { text.push(' ') }
    text.push_char(char)
    follows_small = char is 'a'..='z'
  }

  text
}
