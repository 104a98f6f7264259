// Turns a file's bytes into text.

// Some apps write Latin-1, so that's how a byte is read if it isn't UTF-8. But one that follows
// another byte above ASCII may be half of a sign in a wider encoding, so it isn't guessed at.
pub fn decoded(contents: [u8]) -> Text {
  if contents.utf8() is some(text) { return text }

  var text = "", at = 0
  while at < contents.size {
    is_alone = at == 0 or contents[at - 1] < 0x80
    (char, size) =
      contents.decode_char(at) else (if is_alone { Char(contents[at]) } else { '\u{fffd}' }, 1)
    text.push_char(char)
    at += size
  }

  text
}
