// How a text's words change when rows are joined, or a keyword is cut off.
part of log

proof fn words_join(a: [u8], b: [u8]) {
  decreases a.size
  claim (a + [' '] + b).word_list() == a.word_list() + b.word_list()

  whole = a + [' '] + b
  start = a.word_start(0)
  if start == a.size {
    blanks_are_no_words(whole, a.size + 1)
    prove whole[a.size + 1..] == b
  } else {
    end = a.word_end(start + 1)
    prove whole.word_start(0) == start
    prove whole.word_end(start + 1) == end
    prove whole[start..end] == a[start..end]
    prove whole[end..] == a[end..] + [' '] + b
    words_join(a[end..], b)
  }
}

proof fn blanks_are_no_words(text: [u8], count: Int) {
  require 0 <= count <= text.word_start(0)
  claim text[count..].word_list() == text.word_list()

  rest = text[count..]
  start = text.word_start(0)
  prove rest.word_start(0) == start - count
  if start < text.size {
    end = text.word_end(start + 1)
    prove rest.word_end(start - count + 1) == end - count
    prove rest[start - count..end - count] == text[start..end]
    prove rest[end - count..] == text[end..]
  }
}

proof fn words_after_first(row: [u8], trimmed: [u8]) {
  require not row.word_list().is_empty(), trimmed == row[row.word_start(0)..]
  claim row.word_list()[0].size <= trimmed.size
    and trimmed[row.word_list()[0].size..].word_list() == row.word_list()[1..]

  start = row.word_start(0)
  end = row.word_end(start + 1)
  prove trimmed[end - start..] == row[end..]
}
