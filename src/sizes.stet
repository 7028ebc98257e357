// Recognizes the garment sizes that are written in letters.

// These could also be a unit or an item's label.
pub fn is_one_letter(word: Str) -> Bool { word is "S" | "M" | "L" }

// S, M, L, and S or L after any number of X's.
pub fn is_lettered(word: Str) -> Bool {
  is_one_letter(word) or word.trim_start_chars("X") is "S" | "L"
}
