// Says what a text's exact words are, and splits a text into them.
part proofs/wording

import unicode

// Unicode's White_Space characters.
pub spec fn is_white(c: Int) -> Bool {
  c is 0x09..=0x0d | 0x20 | 0x85 | 0xa0 | 0x1680 | 0x2000..=0x200a
    or c is 0x2028 | 0x2029 | 0x202f | 0x205f | 0x3000
}

// Puts a space after the last word, if it has none yet.
pub spec fn ended(chars: [Int]) -> [Int] {
  if chars.size == 0 or chars[chars.size - 1] == 0x20 { chars } else { chars + [0x20] }
}

// White space only ends the word before it.
pub spec fn collapsed(chars: [Int]) -> [Int] {
  last = chars.last() else return []
  earlier = collapsed(chars[..chars.size - 1])
  if is_white(last) { ended(earlier) } else { earlier + [last] }
}

// Like `of`, for a text that may go on in the middle of a word.
pub spec fn so_far(text: [u8]) -> [Int] {
  opaque

  claim if text.size == 0 { result.size == 0 }

  collapsed(utf8_chars(text))
}

// The characters of each word, followed by one space. Two texts have the same words, in the same
// order, exactly if this is the same for both.
pub spec fn of(text: [u8]) -> [Int] { ended(so_far(text)) }

// Whether the text is one or more words, with a single space between each two and none around them.
pub spec fn is_single_spaced(text: [u8]) -> Bool {
  opaque

  is_utf8(text) and so_far(text) == utf8_chars(text) and of(text) == utf8_chars(text) + [0x20]
}

pub spec fn of_all(texts: [[u8]]) -> [Int] { texts.flat_map(text => of(text)) }

pub fn split(text: Str) -> List<Str> {
  claim of_all(result) == of(text)
  claim every word in result { is_single_spaced(word) }

  var words = List<Str>(), rest = text, start = 0, end = 0
  while rest.next_char() is some(c) {
    invariant 0 <= start <= end <= text.size and rest.bytes == text.bytes[end..]
    invariant of_all(words) == of(text.bytes[..start]) == so_far(text.bytes[..start])

    next = text.size - rest.size
    proof word_goes_on(text, start, end, next, Int(c))
    if c.is_space() {
      proof one_more_char(text, end, next, Int(c))
      proof cut_after_gap(text, start, end)
      if start < end { words.push(text[start..end]) }
      start = next
    }

    end = next
  }

  proof cut_after_gap(text, start, end)
  if start < end { words.push(text[start..end]) }
  words
}

// Returns false if the words of `start + rest` depend on white space that `rest` starts with.
pub fn add_up(start: Str, rest: Str) -> Bool {
  claim if result { of(start.bytes + rest.bytes) == so_far(start) + of(rest) }

  if start.is_empty() or start.ends_with(" ") {
    proof after_space(start, rest)
    return true
  }

  var unread = rest
  if (unread.next_char() else return false).is_space() { return false }
  proof before_word(start, rest)
  true
}

// Whether the text has exactly the words of a file's text, which may start with a byte order mark.
pub fn gives_back(text: Str, original: Str) -> Bool {
  claim if result { of(text) == of(original.trim_prefix("\u{feff}")) }

  split(text) == split(original.trim_prefix("\u{feff}"))
}
