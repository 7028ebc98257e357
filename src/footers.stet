// Recognizes the footer that each page of a PDF leaves when it's saved as text.
import unicode
import ./atoms

fn is_whole_number(word: Str) -> Bool { word.bytes.all(b => b.is_digit()) }

// "Page" may follow a sign with no space, as in "Rev 2|Page", but "Webpage" is another word.
fn ends_with_page(word: Str) -> Bool {
  lower = word.lower_ascii()
  start = lower.strip_suffix("page") else return false
  not unicode.is_letter(atoms.last_char(start) else return true)
}

// Whether a line's words end with "Page N of M". It's a footer if it also stands by itself.
pub fn ends_with_page_count(words: [Str]) -> Bool {
  [page, number, of, count] = words.last_items(4) else return false
  is_whole_number(count)
    and of.equals_no_case_ascii("of")
    and is_whole_number(number)
    and ends_with_page(page)
}
