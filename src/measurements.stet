// Finds where a measurement ends. Each `skip_` function returns the text that follows what it
// names, or none if the text doesn't start with that.
import unicode
import ./atoms { has_letter, has_numeral, is_digits, is_numeral, skip_one_of, word_set }
import ./colors
import ./cuts
import ./sizes

// These mean a unit even with no number before them, as in "All measurements are in cm".
const unmistakable_units = word_set("""
  mm cm cms inch inches millimeters millimetres centimeters centimetres meters metres yards yds
  kg kgs grams kilograms lb lbs oz ounces gsm spi celsius fahrenheit
  """)

const measuring_units = unmistakable_units.union(word_set("""
  millimeter millimetre centimeter centimetre meter metre m mtr mtrs in ins ft foot feet yd yard
  µm μm micron microns mil mils m2 m² m3 m³ cm2 cm² cm3 cm³ yd2 yd² sqm cbm ml l liter liters
  litre litres g gm gms gr gram mg kilogram kilo kilos ounce pound pounds ton tons ppm
  s sec secs second seconds min mins minute minutes h hr hrs hour hours
  n newton newtons kgf lbf bar bars psi kpa mpa rpm c f deg degree degrees percent pct
  spc tpi tex dtex den denier d ne nm gg gauge ligne pt usd eur gbp cents dozen dozens doz dz gross
  % ‰ ° º ˚ ºc ºf ℃ ℉ " ” \u{2033} ′ € £ $ ¥ ㎝ ㎜ ㎏
  """))

const counted_units = word_set("""
  pc pcs piece pieces unit units ea pair pairs prs set sets ply plies
  stitch stitches sts thread threads needle needles row rows layer layers times
  carton cartons ctn ctns box boxes pack packs bag bags polybag polybags bundle bundles
  pallet pallets roll rolls cone cones garment garments day days week weeks month months
  """)

// After a digit these are always its unit, whatever that digit ends. Others may not be, as in
// "Put 5 in each box" and "19-4052 thread".
const sure_units = unmistakable_units.union(word_set("""
  pc pcs pieces units sets pairs dozen doz cartons ctns boxes stitches
  """))

// These mean feet or inches if they touch the number.
const length_marks: List<Text> = ["''", "’’", "'", "’"]

// A number or its unit may be set off by these, as in "**20** pcs" and "60 x 40 (cm)".
const enclosures: List<(Text, Text)> = [
  ("**", "**"),
  ("*", "*"),
  ("__", "__"),
  ("_", "_"),
  ("(", ")"),
]

const number_words = word_set("""
  zero one two three four five six seven eight nine ten eleven twelve thirteen fourteen fifteen
  sixteen seventeen eighteen nineteen twenty thirty forty fifty sixty seventy eighty ninety
  hundred thousand lakh million dozen half quarter once twice
  """)

const scale_words = word_set("hundred thousand lakh million")

const leading_units = word_set("$ € £ ¥ ₹ ₩ ₫ ₺ ৳ usd eur gbp rmb cny hkd inr bdt tex tkt ne nm")
const prefixes = leading_units.union(word_set("± + ~ ≈ < > ≤ ≥ ≦ ≧ #"))

const long_prefixes: List<Text> = ["+/-", "+/−", "+/–", "-/+", "+-", "<=", ">=", "US$", "HK$"]
const minus_signs: List<Text> = ["-", "−", "–"]
const joiners = word_set("x × * - – ~ / \u{2044} \u{2215} to by")
const rate_words = word_set("per /")
const degree_signs = word_set("° º ˚ deg degree degrees")
const temperature_scales = word_set("c f celsius fahrenheit")
const short_modifiers = word_set("sq cu fl")
const unit_modifiers = word_set("""
  square cubic linear running inner outer master export working business calendar
  """)

const dozens = word_set("dozen doz dz")
const determiners = word_set("a an the each every all any one total this that these those")

pub data Measurement { rest: Str, has_unit: Bool }

pub fn is_measuring_unit(atom: Str) -> Bool { measuring_units.has(atom.lower_ascii()) }

pub fn is_leading_unit(atom: Str) -> Bool { leading_units.has(atom.lower_ascii()) }

// A capital M or G may be a size or a grade.
pub fn starts_with_sure_unit(text: Str) -> Bool {
  claim if cuts.starts_with_unit(text) { result }

  end = text.bytes.find_where(b => not b.is_letter())
  prove end == text.bytes.find_where(b => cuts.ends_unit(b))
  word = text[..end else text.size]
  name = word.lower_ascii()

  // In "60 cmx40 cm", the x is a sign.
  word is "m" | "g" or sure_units.has(name) or name is "cmx" | "mmx"
}

// "g/m²" and "pcs/carton" are units because they start with one.
fn is_unit(atom: Str) -> Bool {
  name = atom.cut('/').0.lower_ascii()
  measuring_units.has(name) or counted_units.has(name)
}

// With a capital, a cell such as "Thread" or "M" more often names a part or a size.
pub fn is_unit_in_cell(atom: Str) -> Bool {
  starts_with_sure_unit(atom) or (is_unit(atom) and not atoms.starts_with_capital(atom))
}

// "5cm" and "$4" have one, but "5th" and "2B" don't. If the value wasn't read as a quantity, as
// "PO-4471-C" isn't, its letters only count if they can be nothing but a unit.
pub fn has_known_unit(value: Str, is_quantity: Bool) -> Bool {
  claim if any at in 0..value.size { cuts.is_space_before_unit(value, at) } { result }

  for at in 1..value.size {
    invariant every k in 0..at { not cuts.is_space_before_unit(value, k) }

    if value[at] == ' ' and starts_with_sure_unit(value[at + 1..]) { return true }
  }

  var rest = value
  while atoms.first_char(rest) is some(first) {
    letters = unicode.split_prefix_where(rest, c => unicode.is_letter(c)).0
    name = rest[..max(letters.size, first.utf8_size())]
    if starts_with_sure_unit(name) or is_leading_unit(name) { return true }
    if is_quantity and (is_unit(name) or name is "'" | "’") { return true }
    rest = rest[name.size..]
  }

  false
}

// "twenty-four" and "half-inch" count too.
fn is_number_word(atom: Str) -> Bool { number_words.has(atom.cut('-').0.lower_ascii()) }

fn is_fraction(atom: Str) -> Bool {
  if atoms.first_char(atom) is some(c) and atoms.is_fraction_char(c) { return true }
  var (top, rest) = unicode.split_prefix_where(atom, c => is_numeral(c))
  not top.is_empty()
    and rest.next_char() is some(bar)
    and atoms.is_slash(bar)
    and atoms.first_char(rest) is some(bottom)
    and is_numeral(bottom)
}

// Whether this could follow the space in "1 200" or "1 200,50".
fn is_thousands_group(atom: Str) -> Bool {
  digit_count = atom.bytes.find_where(b => not b.is_digit()) else atom.size
  digit_count == 3
}

fn skip_prefix(text: Str) -> Str? {
  claim if result is some(rest) { cuts.is_clean(text, rest) }

  for prefix in long_prefixes {
    if text.strip_prefix(prefix) is some(rest) { return rest.trim_prefix(" ") }
  }

  // A dash is a minus sign only if it touches the number. "Chest - 52 cm" has none.
  for sign in minus_signs {
    if text.strip_prefix(sign) is some(rest) { return rest }
  }

  (try skip_one_of(text, prefixes)).trim_prefix(" ")
}

// Skips what continues a number after a space, as in "12 000", "1 1/2" and "1.5 million".
fn skip_number_tail(first: Str, text: Str, is_table_row: Bool) -> Str {
  claim cuts.is_clean(text, result)

  var last = first, rest = text
  loop {
    after_and = if scale_words.has(last.lower_ascii()) { rest.strip_prefix(" and ") } else { none }
    (atom, after) = atoms.next(after_and else rest)

    // In a table, "98 104 110" is three cells.
    is_grouped = last.size <= 3
      and is_thousands_group(atom)
      and (not is_table_row or atom.starts_with("0") or is_unit(atoms.next(after).0))
    continues = if is_digits(last) {
      is_grouped or is_fraction(atom)
    } else if last.chars.all(c => unicode.is_digit(c)) {
      is_fraction(atom)
    } else {
      is_number_word(last) and is_number_word(atom)
    }

    if not continues and not scale_words.has(atom.lower_ascii()) { return rest }
    last = atom
    rest = after
  }
}

// Skips "(cm)" or "**pcs**". The M in "100 (M)" is a size.
fn skip_enclosed_unit(text: Str) -> Str? {
  claim if result is some(rest) { cuts.is_clean(text, rest) }

  for (opening, closing) in enclosures {
    (unit, rest) = atoms.split(text.trim_prefix(" ").strip_prefix(opening) else continue)
    if starts_with_sure_unit(unit) or (unit.size > 1 and is_measuring_unit(unit)) {
      return rest.strip_prefix(closing)
    }
  }

  none
}

// Skips "sq. ft" or "inner boxes".
fn skip_modified_unit(text: Str) -> Str? {
  claim if result is some(rest) { cuts.is_clean(text, rest) }

  after_modifier =
    skip_one_of(text, short_modifiers)?.trim_prefix(".") else skip_one_of(text, unit_modifiers)
  skip_unit_name(try after_modifier)
}

fn skip_unit_name(text: Str) -> Str? {
  claim if result is some(rest) { cuts.is_clean(text, rest) }

  (unit, rest) = atoms.next(text)
  if is_unit(unit) { rest } else { none }
}

fn skip_unit(number: Str, text: Str) -> Str? {
  claim if result is some(rest) { cuts.is_clean(text, rest) }

  for mark in length_marks {
    if text.strip_prefix(mark) is some(rest) { return rest }
  }

  if text.trim_prefix(" ").first_bytes(5).equals_no_case_ascii("s.p.i") {
    return atoms.split(text.trim_prefix(" ")[4..]).1
  }

  if number.equals_no_case_ascii("half")
      and (text.strip_prefix(" an ") else text.strip_prefix(" a ")) is some(name) {
    return skip_unit_name(name)
  }

  (unit, rest) = atoms.next(text)
  if not is_unit(unit) {
    return skip_modified_unit(text) else skip_enclosed_unit(text)
  }

  // "Put 5 in each box" has no inches, and the quote in `2 "Made in" labels` opens a quotation.
  is_whole = is_digits(number) or is_number_word(number)
  if unit.lower_ascii() == "in" and is_whole and skip_one_of(rest, determiners) is not none {
    return none
  }

  // In "S 100 M 200", the M is the next size.
  following = atoms.next(rest).0
  if sizes.is_one_letter(unit) and (has_numeral(following) or following == ":") { return none }
  if text.starts_with(" \"") and has_letter(atoms.split(rest).0) { return none }

  // In "14 stitches/3 cm", the first unit runs into a number that has a unit of its own.
  if unit.cut('/').1 is some(count) and count.to_float() is not none {
    return skip_one_of(rest, measuring_units) else rest
  }

  // These go on with another unit, as in "5 oz/sq yd" and "2 dozen pairs".
  if unit.lower_ascii().ends_with("/sq") { return skip_unit_name(rest.trim_prefix(".")) else rest }
  if dozens.has(unit.lower_ascii()) { return skip_one_of(rest, counted_units) else rest }

  if degree_signs.has(unit.lower_ascii()) {
    skip_one_of(rest, temperature_scales) else rest
  } else {
    rest
  }
}

// Whether the text starts like "24 pcs", "1,200 pcs", "5cm" or "7-inch".
pub fn starts_with_whole_amount(text: Str) -> Bool {
  number = text[..text.bytes.find_where(b => not b.is_digit()) else text.size]
  if number.is_empty() { return false }
  var rest = text[number.size..]
  while rest.get(0) is some(',' | ' ') and is_thousands_group(rest[1..]) { rest = rest[4..] }
  skip_unit(number, rest.trim_prefix("-")) is not none
}

// Skips "per inch", "/ carton" or "per 3 cm".
fn skip_rate(text: Str) -> Str? {
  claim if result is some(rest) { cuts.is_clean(text, rest) }

  // The unit before it may be abbreviated, as in "20 pcs. per carton".
  has_stop = text.starts_with("./") or text.starts_with(". /") or text.starts_with(". per ")
  after_per = try skip_one_of(if has_stop { text.trim_prefix(".") } else { text }, rate_words)
  (atom, rest) = atoms.next(after_per)
  if has_numeral(atom) and not is_unit(atom) {
    skip_unit(atom, rest)
  } else {
    skip_unit("", after_per)
  }
}

// Skips "**20** pcs" or "(24) pcs", but not "(1) thread the needle".
fn skip_enclosed_amount(text: Str) -> Str? {
  claim if result is some(rest) { cuts.is_clean(text, rest) and rest.size < text.size }

  for (opening, closing) in enclosures {
    inside = text.strip_prefix(opening) else continue
    (number, after_number) = atoms.split(inside)
    if not has_numeral(number) or colors.skip_code(inside) is not none { return none }
    rest = try skip_number_tail(number, after_number, is_table_row: false).strip_prefix(closing)
    if opening == "(" and not starts_with_sure_unit(rest.trim_start()) { return none }
    return skip_unit(number, rest)
  }

  none
}

// Reads one number, with its sign and its unit.
fn read_amount(text: Str, is_table_row: Bool) -> Measurement? {
  claim if result is some(found) { cuts.is_clean(text, found.rest) }
  claim if result is some(found) and not text.is_empty() { found.rest.size < text.size }
  claim if has_numeral(atoms.split(text).0) { result is not none }

  if skip_enclosed_amount(text) is some(rest) {
    return Measurement { rest: skip_rate(rest) else rest, has_unit: true }
  }

  var (number, after_number) = atoms.split(text)
  if not has_numeral(number) and not is_number_word(number) {
    (number, after_number) = atoms.split(try skip_prefix(text))
    if not has_numeral(number) { return none }
  }

  bare = skip_number_tail(number, after_number, is_table_row)
  tail = after_number[..after_number.size - bare.size]
  has_attached_unit = (has_letter(number) or has_letter(tail))
    and atoms.first_char(number) is some(c)
    and is_numeral(c)
  with_unit = skip_unit(number, bare)
  with_rate = skip_rate(with_unit else bare)
  Measurement {
    rest: with_rate else with_unit else bare,
    has_unit: has_attached_unit or with_unit is not none or with_rate is not none,
  }
}

// Returns the text from the next amount on, in "60 x 40", "10 to 12", "52 ± 1" or "2 and 1/2".
fn skip_joiner(text: Str) -> Str? {
  // In "60 x40" this stops inside a word, but the next amount takes the rest of it.
  claim if result is some(rest) {
    cuts.is_clean(text, rest) or (text.ends_with(rest) and cuts.is_in_word(rest, 0))
  }

  after_space = text.trim_prefix(" ")
  if after_space.starts_with("±") or after_space.starts_with("+/") { return after_space }

  if after_space.strip_prefix("x") is some(rest) and rest.get(0) is some(b) and b.is_digit() {
    return rest
  }

  if after_space.strip_prefix("and ") is some(rest) {
    return if rest.starts_with("a half") {
      rest[2..]
    } else if is_fraction(atoms.split(rest).0) {
      rest
    } else {
      none
    }
  }

  // In "1 -2" the dash is the second number's sign, so the two are separate.
  if text.starts_with(" -") and not text.starts_with(" - ") { return none }
  rest = (try skip_one_of(text, joiners)).trim_prefix(" ")
  is_color = colors.skip_code(rest) is not none or colors.is_joined_code(atoms.split(rest).0)
  if is_color { none } else { rest }
}

// Reads the measurement, number or code with digits that the text starts with.
pub fn read(text: Str, is_table_row: Bool) -> Measurement? {
  claim if result is some(found) { cuts.is_clean(text, found.rest) }
  claim if not text.starts_with(" ") and has_numeral(atoms.split(text).0) { result is not none }

  if text.starts_with(" ") { return none }
  var whole = read_amount(text, is_table_row)
    else return Measurement { rest: try skip_one_of(text, unmistakable_units), has_unit: true }

  while skip_joiner(whole.rest) is some(rest) and read_amount(rest, is_table_row) is some(more) {
    whole = Measurement { rest: more.rest, has_unit: whole.has_unit or more.has_unit }
  }

  whole
}
