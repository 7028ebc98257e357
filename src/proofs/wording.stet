// How the words of a text follow from the words of its parts.
part of wording

proof fn chars_after_gap(a: [Int], b: [Int]) {
  require ended(collapsed(a)) == collapsed(a)
  claim collapsed(a + b) == collapsed(a) + collapsed(b)
  decreases b.size

  if b.size > 0 { chars_after_gap(a, b[..b.size - 1]) }
}

// Text that follows white space starts a new word.
pub proof fn after_gap(a: [u8], b: [u8]) {
  require is_utf8(a), so_far(a) == of(a)
  claim so_far(a + b) == of(a) + so_far(b) and of(a + b) == of(a) + of(b)

  chars_after_gap(utf8_chars(a), utf8_chars(b))
}

proof fn after_space(a: [u8], b: [u8]) {
  require is_utf8(a), a.size == 0 or a.ends_with(" ")
  claim of(a + b) == so_far(a) + of(b)

  if a.size > 0 { around_gap(a[..a.size - 1], ' ', []) }

  after_gap(a, b)
}

proof fn chars_before_word(a: [Int], b: [Int]) {
  require b.size > 0, not is_white(b[0])
  claim collapsed(a + b) == collapsed(a) + collapsed(b) and collapsed(b).size > 0
  decreases b.size

  if b.size > 1 { chars_before_word(a, b[..b.size - 1]) }
}

// Text that doesn't start with white space goes on from wherever the text before it stopped.
proof fn before_word(a: [u8], b: [u8]) {
  require is_utf8(a), utf8_chars(b).size > 0, not is_white(utf8_chars(b)[0])
  claim of(a + b) == so_far(a) + of(b)

  chars_before_word(utf8_chars(a), utf8_chars(b))
}

pub proof fn before_single_spaced(a: [u8], b: [u8]) {
  require is_utf8(a), is_single_spaced(b)
  claim of(a + b) == so_far(a) + of(b)

  before_word(a, b)
}

proof fn cut_after_gap(text: [u8], start: Int, end: Int) {
  require is_utf8(text), 0 <= start <= end <= text.size, text.is_boundary(start)
  require so_far(text[..start]) == of(text[..start])
  claim of(text[..end]) == of(text[..start]) + of(text[start..end])

  after_gap(text[..start], text[start..end])
}

// `encoded` is the one character `c`.
pub proof fn add_char(text: [u8], encoded: [u8], c: Int) {
  require is_utf8(text), utf8_chars(encoded) == [c]
  claim so_far(text + encoded) == if is_white(c) { of(text) } else { so_far(text) + [c] }
}

pub proof fn one_more_char(text: [u8], at: Int, next: Int, c: Int) {
  require is_utf8(text), 0 <= at < text.size, text.is_boundary(at)
  require utf8_whole(text[at..], 0), c == utf8_point(text[at..], 0)
  require next == at + utf8_width(text[at]), next <= text.size
  claim so_far(text[..next]) == if is_white(c) { of(text[..at]) } else { so_far(text[..at]) + [c] }

  add_char(text[..at], text[at..next], c)
}

// A space, a tab or a line's end sets two texts' words apart.
pub proof fn around_gap(a: [u8], gap: u8, b: [u8]) {
  require is_utf8(a), gap is ' ' | '\t' | '\n' | '\r'
  claim so_far(a + [gap]) == of(a) and of(a + [gap] + b) == of(a) + of(b)

  utf8_join(a, [gap])
  after_gap(a + [gap], b)
}

pub proof fn of_parts(text: [u8], gap: u8) {
  require is_utf8(text), gap is '\n' | '\r'
  claim of_all(text.parts(gap)) == of(text)
  decreases text.size

  end = text.find_or_end(gap)
  if end < text.size {
    around_gap(text[..end], gap, text[end + 1..])
    of_parts(text[end + 1..], gap)
  }
}

pub proof fn of_joined(words: [[u8]]) {
  require every word in words { is_utf8(word) }
  claim is_utf8(words.join(" ")) and of(words.join(" ")) == of_all(words)
  decreases words.size

  if words.size > 1 {
    earlier = words[..words.size - 1]
    of_joined(earlier)
    around_gap(earlier.join(" "), ' ', words[words.size - 1])
  }
}

proof fn chars_with_same_start(a: [Int], b: [Int], more: [Int]) {
  require collapsed(a) == collapsed(b)
  claim collapsed(a + more) == collapsed(b + more)
  decreases more.size

  if more.size > 0 { chars_with_same_start(a, b, more[..more.size - 1]) }
}

pub proof fn same_start(a: [u8], b: [u8], more: [u8]) {
  require is_utf8(a), is_utf8(b), so_far(a) == so_far(b)
  claim so_far(a + more) == so_far(b + more)

  chars_with_same_start(utf8_chars(a), utf8_chars(b), utf8_chars(more))
}

proof fn with_last_gap(text: [u8], gap: [u8]) {
  require is_utf8(text), every b in gap { b is ' ' | '\t' | '\n' | '\r' | 12 }
  claim of(text + gap) == of(text)
  decreases gap.size

  if gap.size > 0 {
    add_char(text, [gap[0]], Int(gap[0]))
    with_last_gap(text + [gap[0]], gap[1..])
  }
}

pub proof fn without_last_gap(start: [u8], end: Str) {
  require is_utf8(start)
  claim of(start + end.trim_end()) == of(start + end)

  kept = end.trim_end()
  with_last_gap(start + kept, end.bytes[kept.size..])
}

proof fn word_goes_on(text: [u8], start: Int, end: Int, next: Int, c: Int) {
  require is_utf8(text), 0 <= start <= end < text.size
  require text.is_boundary(start), text.is_boundary(end)
  require utf8_whole(text[end..], 0), c == utf8_point(text[end..], 0)
  require next == end + utf8_width(text[end]), next <= text.size
  require start == end or is_single_spaced(text[start..end])
  claim is_white(c) or is_single_spaced(text[start..next])

  add_char(text[start..end], text[end..next], c)
}

proof fn spaced_pair(a: [u8], b: [u8]) {
  require is_single_spaced(a), is_single_spaced(b)
  claim is_single_spaced(a + [' '] + b)

  around_gap(a, ' ', b)
  utf8_join(a + [' '], b)
  after_gap(a + [' '], b)
}

pub proof fn joined_is_single_spaced(words: [[u8]]) {
  require words.size > 0, every word in words { is_single_spaced(word) }
  claim is_single_spaced(words.join(" "))
  decreases words.size

  if words.size > 1 {
    earlier = words[..words.size - 1]
    joined_is_single_spaced(earlier)
    spaced_pair(earlier.join(" "), words[words.size - 1])
  }
}

pub proof fn same_words_same_text(a: [u8], b: [u8]) {
  require is_single_spaced(a), is_single_spaced(b), of(a) == of(b)
  claim a == b

  unicode.utf8_round_trips_text(a)
  unicode.utf8_round_trips_text(b)
}
