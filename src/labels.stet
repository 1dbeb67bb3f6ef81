// The names that staff choose. They're shown on terminals and passed to the printer command, so
// they can't hold control characters.
import unicode

// A paper as the spool has it, which can take more bytes than it did as it was typed.
pub type Paper = Text where is_showable(it)

pub type TypedPaper = Text
  where is_label(it),
    "has to be 1 to 200 bytes, with no control characters, and no spaces at its ends"

pub type Name = Text
  where is_label(it),
    "has to be 1 to 200 bytes, with no control characters, and no spaces at its ends"

fn is_label(text: Str) -> Bool { text.size <= 200 and is_showable(text) }

fn is_showable(text: Str) -> Bool {
  1 <= text.size
    and text.trim().size == text.size
    and not text.char_list().any(char => char.is_unsafe_to_print())
}

// "CRÈME" and "crème" are the same paper, whether or not the accent is a character of its own.
pub fn standard_paper(paper: Paper) -> Paper {
  folded = unicode.fold_full(unicode.nfd(paper))

  // Folding leaves Cherokee in capitals, and σ where a Greek word has to end in ς. Lowering mends
  // both, if it's given the sigma as a capital.
  unicode.nfc(unicode.lower(folded.replace("σ", "Σ")))
}

test "a label is safe to show" {
  expect is_label("Müller, 120 g") and is_label("x".repeat(200))
  expect not is_label(each("", " a", "a ", "a\nb", "a\u{1b}[2J", "x".repeat(201)))
}
