// Why padding neither joins two cells nor splits one.
part of render

proof fn space_parts_words(left: [u8], right: [u8]) {
  decreases left.size
  claim (left + [' '] + right).word_list() == left.word_list() + right.word_list()

  line = left + [' '] + right
  start = left.word_start(0)
  if start == left.size {
    leading_spaces_are_skipped(left + [' '], right)
  } else {
    end = left.word_end(start + 1)
    first_word_is(line, start, end)
    first_word_is(left, start, end)
    prove line[end..] == left[end..] + [' '] + right and line[start..end] == left[start..end]
    space_parts_words(left[end..], right)
  }
}

proof fn leading_spaces_are_skipped(spaces: [u8], text: [u8]) {
  require every byte in spaces { byte.is_space() }
  claim (spaces + text).word_list() == text.word_list()

  line = spaces + text
  start = text.word_start(0)
  if start == text.size {
    prove line.word_start(0) == line.size
  } else {
    end = text.word_end(start + 1)
    first_word_is(line, spaces.size + start, spaces.size + end)
    first_word_is(text, start, end)
    prove line[spaces.size + end..] == text[end..]
      and line[spaces.size + start..spaces.size + end] == text[start..end]
  }
}

proof fn first_word_is(line: [u8], start: Int, end: Int) {
  require 0 <= start < end <= line.size, end == line.size or line[end].is_space()
  require every at in 0..end { line[at].is_space() == (at < start) }
  claim line.word_list() == [line[start..end]] + line[end..].word_list()

  prove line.word_start(0) == start
  prove line.word_end(start + 1) == end
}
