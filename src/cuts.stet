// Says where text must never be cut, and so where no mark may fall. Only claims use this module.
//
// It's about ASCII letters and digits. The code also keeps other scripts whole, which is tested.

pub spec fn is_letter_or_digit(b: u8) -> Bool { b is '0'..='9' | 'a'..='z' | 'A'..='Z' }

pub spec fn has_digit(text: [u8]) -> Bool {
  any b in text { b is '0'..='9' }
}

// Whether this byte is part of a word, a code such as "NVY/WHT" or a number such as "1,200.5".
pub spec fn is_in_word(text: [u8], at: Int) -> Bool {
  if not (0 <= at < text.size) { return false }
  if is_letter_or_digit(text[at]) { return true }
  if at == 0 or at == text.size - 1 { return false }
  (left, right) = (text[at - 1], text[at + 1])
  (text[at] is '-' | '/' and is_letter_or_digit(left) and is_letter_or_digit(right))
    or (text[at] is '.' | ',' | ':' and left is '0'..='9' and right is '0'..='9')
}

pub spec fn splits_word(text: [u8], at: Int) -> Bool {
  is_in_word(text, at - 1) and is_in_word(text, at)
}

pub spec fn ends_unit(b: u8) -> Bool { b is not 'a'..='z' | 'A'..='Z' }

// The commonest units, in any case. The program knows many more, which are tested.
pub spec fn starts_with_unit(text: [u8]) -> Bool {
  opaque

  end = text.find_where(b => ends_unit(b))
  word = text[..end else text.size].lower_ascii()
  word is "mm" | "cm" | "inch" | "inches" | "yds" | "kg" | "oz" | "gsm" | "spi" | "pcs" | "cartons"
}

// Whether this byte is the space in "2 cm".
pub spec fn is_space_before_unit(text: [u8], at: Int) -> Bool {
  0 < at < text.size
    and text[at] == ' '
    and text[at - 1] is '0'..='9'
    and starts_with_unit(text[at + 1..])
}

pub spec fn is_safe(text: [u8], at: Int) -> Bool {
  not splits_word(text, at)
    and not is_space_before_unit(text, at)
    and not is_space_before_unit(text, at - 1)
}

// Whether `rest` is what's left of the text after a cut that doesn't split a word.
pub spec fn is_clean(text: [u8], rest: [u8]) -> Bool {
  opaque

  claim if result { rest.size <= text.size }

  text.ends_with(rest) and not splits_word(text, text.size - rest.size)
}

pub proof fn clean_cuts_add_up(text: [u8], middle: [u8], rest: [u8]) {
  about is_clean(text, middle), is_clean(middle, rest)

  require is_clean(text, middle), is_clean(middle, rest)

  claim is_clean(text, rest)
}
