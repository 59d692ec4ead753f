test "case, spacing, punctuation and invisible characters don't count" {
  vendor =
    each("Acme, Inc.", "ACME INC", " acme\u{a0}inc ", "Ac\u{200b}me\u{3164} Inc", "Ａｃｍｅ Inc")
  expect normalize(vendor) == "acmeinc"
  expect normalize(each("R-1001", "#r1001", "R 1001", "R\u{2011}1001")) == "r1001"
}

expect normalize("Caf\u{e9}") == normalize("CAFE\u{301}")
expect normalize("Straße") == normalize("STRASSE")

test "letters, accents and digits count, in any script" {
  (a, b) = each(("Acme", "Acne"), ("0042", "42"), ("東京", "京都"), ("Café", "Cafe"), ("का", "कि"))
  expect normalize(a) != normalize(b)
}
