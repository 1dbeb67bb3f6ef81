// The names that staff choose. They're shown on terminals and passed to the printer command, so
// they can't hold control characters.

pub type Paper = Text
  where is_label(it),
    "has to be 1 to 200 bytes, with no control characters, and no spaces at its ends"

pub type Name = Text
  where is_label(it),
    "has to be 1 to 200 bytes, with no control characters, and no spaces at its ends"

fn is_label(text: Str) -> Bool {
  1 <= text.size <= 200
    and text.trim().size == text.size
    and not text.char_list().any(char => char.is_unsafe_to_print())
}

// "Ivory" and "ivory" are the same paper.
pub fn standard_paper(paper: Paper) -> Paper { paper.lower_ascii() }

test "a label is safe to show" {
  expect is_label("Müller, 120 g") and is_label("x".repeat(200))
  expect not is_label(each("", " a", "a ", "a\nb", "a\u{1b}[2J", "x".repeat(201)))
}
