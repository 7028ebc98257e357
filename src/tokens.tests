fn values(text: Str, is_table_row: Bool = false) -> List<Text> {
  tokenize(text, is_table_row).filter(token => token.kind.is_value).map(token => token.text)
}

test "a measurement and its unit are one token" {
  measurement = each(
    "1.5 cm",
    "1,5 cm",
    ".5 cm",
    "5cm",
    "5 CM",
    "3/8 in",
    "1 1/2 inches",
    "1-1/2\"",
    "1½”",
    "1 ½ in",
    "1/4''",
    "1,200 pcs",
    "1 200 pcs",
    "12 000 000 pcs",
    "180 g/m²",
    "5 oz/yd2",
    "2 sq. ft",
    "3%",
    "40°C",
    "40 ° C",
    "-18 °C",
    "150 degrees Celsius",
    "10-12 SPI",
    "10 to 12 mm",
    "10 – 12 mm",
    "60 x 40 x 30 cm",
    "60x40x30cm",
    "60 cm × 40 cm",
    "±0.5 cm",
    "+/- 1/4\"",
    "52 ± 1 cm",
    "+1/-0.5 cm",
    "12 stitches per inch",
    "14 stitches per 3 cm",
    "24 pcs/carton",
    "24 per carton",
    "24pcs / ctn",
    "two inches",
    "one and a half inches",
    "2 and 1/2 in",
    "1 1/2-inch",
    "24\"x18\"x12\"",
    "12 S.P.I",
    "two hundred pcs",
    "1-inch",
    "１２ cm",
    "1．5 cm",
    "1·5 cm",
    "١٫٥ cm",
    "１，２００ pcs",
    "3\u{ff0f}8 in",
    "10—12 cm",
    "10～12 cm",
    "14 stitches/3 cm",
    "12 sts/2.5 in",
    "10\u{2010}12 cm",
    "10−12 cm",
    "one hundred and fifty pcs",
    "half an inch",
  )
  expect tokenize("use ({measurement}), then").has(Token { text: measurement, kind: :quantity })
  expect values("Use {measurement} here.") == [measurement]
}

test "a number or a code with no unit is one token" {
  number =
    each("12", "1,200.50", "1 200", "1:2:2:1", "2027-01-08", "PO-4471", "#5", "Tex 40", "six")
  expect tokenize("use {number}.").has(Token { text: number, kind: :number })
}

expect values("Put 5 in each box") == ["5"]
expect values("Sew 1/2 in each side") == ["1/2 in"]
expect values("Pack 50-1250 pcs/carton") == ["50-1250 pcs/carton"]
expect values("Add 2 \"Made in\" labels") == ["2"]
expect values("Chest - 52 cm, waist 40, 42") == ["52 cm", "40", "42"]
expect values("S 100 M 200 L: 300 and 20 L buttons") == ["100", "200", "300", "20 L"]
expect values("All measurements are in cm.") == ["cm"]
expect values("Height 98 104 110", is_table_row: true) == ["98", "104", "110"]
expect values("Grade -1 -2 +1", is_table_row: true) == ["-1", "-2", "+1"]
expect values("Navy 1 200 pcs 12 000", is_table_row: true) == ["1 200 pcs", "12 000"]

fn color_codes(text: Str) -> List<Text> {
  tokenize(text).filter(token => token.kind is :color).map(token => token.text)
}

test "a color code is one token" {
  code = each(
    "#1A2B3C",
    "#fff",
    "#000080",
    "19-4052",
    "19-4052 TCX",
    "19-4052TPX",
    "PANTONE® 19-4052 TCX",
    "Pantone 186 C",
    "PMS 186C",
    "PMS #186",
    "Pantone Cool Gray 11 U",
    "Pantone Black C",
    "RAL 5013",
    "NVY",
    "RGB(12, 34, 56)",
    "CMYK 100/80/0/20",
    "CMYK(10%, 20%, 0%, 5%)",
    "CMYK 10%/20%/0%/5%",
    "RGB 10 20 30",
    "Pantone No. 186 U",
    "Pantone cool gray 11 C",
    "19 4052 TCX",
    "RGB = 10, 20, 30",
    "#ffffffaa",
  )
  expect color_codes("Dye it navy ({code}), then dry it.") == [code]
  expect values("Dye it {code} in the piece.") == [code]
}

expect color_codes("Color code: NV-402, colour #12, col. 7, shade MOS")
  == ["NV-402", "#12", "7", "MOS"]

expect color_codes("COLOR: INK. COLOR MUST MATCH") == ["INK"]
expect color_codes("Order 10-2000 pcs of style #123, each color 50 pcs").is_empty()
expect values("500 pcs - 19-4052 TCX, with 18-1664 thread") == ["500 pcs", "19-4052 TCX", "18-1664"]
expect values("CMYK 100/80/0/20, 500 pcs") == ["CMYK 100/80/0/20", "500 pcs"]
expect values("RGB 1, 2, 3, 500 rolls") == ["RGB 1, 2, 3", "500 rolls"]
expect color_codes("Use \"NVY-B2\" tape") == ["NVY-B2"]
expect color_codes("Match the Pantone book").is_empty()

test color_codes {
  "Color: BLACK"                                     => ["BLACK"]
  "Color name(s): \"BLACK\""                         => ["BLACK"]
  "COLOR: NO. 12"                                    => ["12"]
  "Color: REF"                                       => ["REF"]
  "Color: A1 / B2"                                   => ["A1 / B2"]
  "Color: DKNVY2 - 500 pcs"                          => ["DKNVY2"]
  "Colors: 402,TAN, Navy, SND, then PRESS, FOLD"     => ["402", "TAN", "SND"]
  "Colors: #1A2B3C, PANTONE 186 C, TAN. PRESS, FOLD" => ["#1A2B3C", "PANTONE 186 C", "TAN"]
  "500 - NVY-402"                                    => ["NVY-402"]
  "Color: Navy, SEE BELOW"                           => []
  "Color: 海军蓝"                                    => []
  "The color SHOULD match RED/TAN AND/OR the NVY-dyed BLUE-GRAY tape" => []
}

test "a quantity that's joined to a color keeps its unit" {
  expect values("NVY-100 pcs, BLK-200 pcs") == ["NVY-100 pcs", "BLK-200 pcs"]
}

test "a quantity that's shaped like a color code keeps its unit" {
  quantity = each("50-1250 pcs", "20-1250 m", "20-1250 pcs per carton", "#100200 pcs", "RAL 50 kg")
  expect tokenize("Use {quantity}.").has(Token { text: quantity, kind: :quantity })
}

table Fragment | text: Str {
  digit        | "1"
  digits       | "250"
  half         | "½"
  point        | "."
  comma        | ","
  slash        | "/"
  dash         | "-"
  hash         | "#"
  tolerance    | "+/-"
  inches       | "''"
  space        | " "
  unit         | "cm"
  per          | "per"
  times        | "x"
  word         | "é"
  system       | "PMS"
  model        | "RGB"
  cue          | "color"
  textile      | "19-4052"
  field        | "Color:"
  abbreviation | "NVY"
}

test "tokens spell the text, and none ends inside a number" (
  fragments: List<Fragment>,
  is_table_row: Bool,
) {
  text = fragments.map(fragment => fragment.text).join("").words().list().join(" ")
  tokens = tokenize(text, is_table_row)
  expect join(tokens) == text

  // A cut is a bar, and every digit is a 0.
  var shape = tokens.map(token => token.text).join("|")
  for digit in ["1", "2", "4", "5", "9", "½"] { shape = shape.replace(digit, "0") }
  expect not shape.contains("0|0") and not shape.contains("0|cm|")
  for sign in [".", ",", "/", "-"] {
    expect not ["0|{sign}0", "0{sign}|0", "0|{sign}|0"].any(cut => shape.contains(cut))
  }
}
