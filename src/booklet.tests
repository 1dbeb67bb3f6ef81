// Makes a design whose pages are these letters.
fn lettered(pages: Str) -> Design {
  digests = pages.char_list().map(letter => layout.digest("{letter}"))
  Design { cover_paper: "ivory", inside_paper: "white", pages: digests }
}

fn two_copies(pages: Str) -> Booklet { Booklet.new(Moment.epoch(), 2, lettered(pages)) }

fn Booklet.print(edit self, positions: [Size]) {
  for position in positions { expect @count(@design.sheet(position)) }
}

test "spare copies of one sheet don't make up for another" {
  var order = two_copies("abcdefgh")
  order.print([1, 1, 1, 0])
  expect order.missing() == [1, 0] and not order.is_printed()
  order.print([0])
  expect order.missing() == [0, 0] and order.is_printed()
}

test "a sheet with other text, or on other paper, isn't counted" {
  var order = two_copies("abcd")
  expect not order.count(lettered("abcX").sheet(0))
  expect not order.count(Sheet { ..order.design.sheet(0), paper: "white" })
  expect order.missing() == [2]
}

test "two sheets that are alike are both needed" {
  var order = two_copies("ab________cd")
  order.print([0, 0, 1, 1, 1])
  expect order.missing() == [0, 0, 1] and not order.is_printed()
  order.print([2])
  expect order.is_printed()
}

test "a correction only outdates the sheets that it changes" {
  var order = two_copies("abcdefgh")
  order.print([0, 0, 1])
  expect order.revise(lettered("abcdefgh")).is_empty()
  expect order.revise(lettered("abcXefgh")) == Map.of_pairs([(lettered("abcdefgh").sheet(1), 1)])
  expect order.missing() == [0, 2]

  expect order.revise(Design { ..order.design, cover_paper: "blue" }).values() == [2]
  expect order.missing() == [2, 2]
}

test "a sheet that new pages have moved inward is still good" {
  var order = two_copies("abcdefgh")
  order.print([0, 0, 1, 1])
  expect order.revise(lettered("abWXcdefYZgh")).is_empty()
  expect order.missing() == [0, 2, 0]
}

type Letter = a | b
type FewCopies = Int where 1 <= it <= 3
type Position = Int where 0 <= it < 5

test "what's missing is just what's needed, however many sheets are alike" (
  letters: [Letter; 5],
  is_one_paper: Bool,
  copies: FewCopies,
  printed: List<Position>,
) {
  // All four pages of a sheet have its letter.
  half = letters[..].map(letter => letter.name.repeat(2))
  design = lettered(half.join("") + half.reversed().join(""))
  var order = Booklet.new(Moment.epoch(), copies, Design {
    ..design,
    cover_paper: if is_one_paper { "white" } else { "ivory" },
  })

  for position in printed { order.print([position]) }

  // Deal each printed sheet to the first place that has room for it, with the cover last.
  var missing: List<Size> = List.filled(5, copies)
  for position in printed {
    for place in [1, 2, 3, 4, 0] {
      is_same_paper = is_one_paper or (place == 0) == (position == 0)
      if letters[place] == letters[position] and is_same_paper and missing[place] > 0 {
        missing[place] -= 1
        break
      }
    }
  }

  expect order.missing() == missing
  expect order.is_printed() == (missing.sum() == 0)
}

test "the longest blank booklet needs every one of its sheets" {
  var order = two_copies("_".repeat(layout.max_pages))
  order.print([0, 0] + List.filled(97, 1))
  expect order.missing() == List.filled(49, 0) + [1] and not order.is_printed()
  order.print([49])
  expect order.missing().sum() == 0 and order.is_printed()
}

test "piles that only differed in how their paper was spelled become one" {
  design = Design { ..lettered("________"), cover_paper: "crÈme", inside_paper: "cre\u{300}me" }
  var order = Booklet.new(Moment.epoch(), 2, design)
  order.print([0, 0, 1])
  standard = order.with_standard_papers()
  expect standard.piles.values() == [3] and standard.missing() == [1, 0]
}
