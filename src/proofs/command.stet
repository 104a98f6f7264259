// Lemmas on how a line splits into words.
part of command

proof fn words_are_words(line: [u8]) {
  decreases line.size

  claim every word in line.word_list() { is_word(word) }

  start = line.word_start(0)
  if start < line.size { words_are_words(line[line.word_end(start + 1)..]) }
}

proof fn first_word_splits_off(word: [u8], rest: [u8]) {
  require is_word(word)

  claim word.word_list() == [word]
  claim (word + " " + rest).word_list() == [word] + rest.word_list()

  line = word + " " + rest
  prove word.word_start(0) == 0 and word.word_end(1) == word.size
  prove line[word.size] == ' '
  prove line.word_start(0) == 0 and line.word_end(1) == word.size
  prove line[..word.size] == word and line[word.size..] == " " + rest
  space_is_skipped(rest)
}

proof fn space_is_skipped(rest: [u8]) {
  claim (" " + rest).word_list() == rest.word_list()

  line = " " + rest
  start = rest.word_start(0)
  prove every i in 0..rest.size { line[i + 1] == rest[i] }
  prove line.word_start(0) == start + 1
  if start < rest.size {
    end = rest.word_end(start + 1)
    prove line.word_end(start + 2) == end + 1
    prove line[start + 1..end + 1] == rest[start..end] and line[end + 1..] == rest[end..]
  }
}
