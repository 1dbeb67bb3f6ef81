import unicode

test "in any alphabet, a paper has one name in lower case, however it's typed" {
  set_time_limit(120s)
  for code in 0..=0x10ffff {
    char = Char.of(u32(code)) else continue
    letter = "{char}"
    if [unicode.upper(letter), unicode.lower(letter), unicode.nfd(letter)].all(
      form => form == letter
    ) {
      continue
    }

    // A letter's case can depend on its place in a word, and another case can take more bytes.
    for name in ["a{letter}", "{letter}a", letter.repeat(200 / letter.size)] {
      paper = standard_paper(name)
      expect paper == unicode.lower(paper) and paper == unicode.nfc(paper)
      expect standard_paper(paper) == paper
      expect standard_paper(unicode.lower(name)) == paper
      expect standard_paper(unicode.nfd(name)) == paper

      // I is the capital of both i and the Turkish ı, which are different letters.
      expect (standard_paper(unicode.upper(name)) == paper) == (letter != "ı")
    }
  }
}

test "a paper's name keeps its accents, and is spelled as it would be in lower case" {
  (typed, shown) = each(
    ("CRE\u{300}ME 120 G", "crème 120 g"),
    ("БЕЛЫЙ", "белый"),
    ("ΆΣΠΡΟΣ", "άσπρος"),
    ("Weiß", "weiss"),
    ("和紙", "和紙"),
    ("\u{a0}", "\u{a0}"),
  )
  expect standard_paper(typed) == shown
}
