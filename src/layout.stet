// Which pages go on which sheet of a folded booklet. The sheets nest inside one another, and the
// outermost is the cover, at position 0.
import codec
import json { Json }
import sha256
import ./labels { Paper }

// The SHA-256 of a page file, in hex. Two pages have the same text if they have the same digest.
pub type Digest = Text where it.size == 64

pub fn digest(page: [u8]) -> Digest { codec.hex(sha256.sha256(page)) }

// Returns none unless `digest` could have given this text.
pub fn parse_digest(text: Str) -> Digest? {
  if text.bytes.all(byte => byte is '0'..='9' | 'a'..='f') { Digest.of(text) } else { none }
}

test "a digest is of every byte of the file, so the smallest correction changes it" {
  expect digest("abc") == "ba7816bf8f01cfea414140de5dae2223b00361a396177a9cb410ff61f20015ad"
  expect digest("a".repeat(1_000_000))
    == "cdc76e5c9914fb9281a1c7e284d73e67f1809a48a497200e046d39ccc7112cd0"
  expect digest("McAdam") != digest(each("Mcadam", " McAdam", "McAdam\n"))
}

pub const max_pages = 200

pub type Pages = List<Digest> where 4 <= it.size <= max_pages and it.size % 4 == 0

// What one copy of a booklet should be.
pub data Design is Json { cover_paper: Paper, inside_paper: Paper, pages: Pages }

// All that decides what a printed sheet is.
pub data Sheet is Json { paper: Paper, pages: [Digest; 4] }

// Returns the numbers of the pages on a sheet, from 1, in this order: the front's left and right
// halves, and then the back's.
pub fn page_numbers(page_count: Size, position: Size) -> [Int; 4] {
  require position < page_count / 4

  outside = 2 * position
  [page_count - outside, outside + 1, outside + 2, page_count - outside - 1]
}

// Returns the position of the sheet that has this page.
pub fn position_of(page_count: Size, page: Int) -> Size {
  require page_count % 4 == 0 and 1 <= page <= page_count
  claim result < page_count / 4 and page_numbers(page_count, result).has(page)

  min(page - 1, page_count - page) / 2
}

pub fn Design.sheet_count(self) -> Size { @pages.size / 4 }

pub fn Design.sheet(self, position: Size) -> Sheet {
  require position < @sheet_count()
  claim result.paper == if position == 0 { @cover_paper } else { @inside_paper }

  [front_left, front_right, back_left, back_right] = page_numbers(@pages.size, position)
  Sheet {
    paper: if position == 0 { @cover_paper } else { @inside_paper },
    pages: [
      @pages[front_left - 1],
      @pages[front_right - 1],
      @pages[back_left - 1],
      @pages[back_right - 1],
    ],
  }
}

pub fn Design.sheets(self) -> List<Sheet> {
  claim 4 * result.size == @pages.size and every at, sheet in result { sheet == @sheet(at) }

  List.filled_by(@sheet_count(), position => @sheet(position))
}

pub fn Design.has(self, sheet: Sheet) -> Bool {
  any position in 0..@sheet_count() { @sheet(position) == sheet }
}

// How many of this sheet go into one copy.
pub spec fn Design.spec_places(self, sheet: Sheet) -> Int {
  claim (result > 0) == @has(sheet)

  @sheets().count(other => other == sheet)
}

pub fn Design.places(self, sheet: Sheet) -> Size {
  claim result == @spec_places(sheet)

  places_among(@sheets(), sheet)
}

// Making a design's sheets is the slow part, so a caller that asks about many makes them just once.
pub fn places_among(sheets: [Sheet], sheet: Sheet) -> Size { sheets.count(other => other == sheet) }

// What a reader finds after turning past `seen` pages of the folded sheets. Up to the middle,
// that's each sheet's front right and then its back left, going inward. After the middle, it's each
// sheet's back right and then its front left, going outward.
spec fn page_read(design: Design, seen: Int) -> Digest {
  middle = 2 * design.sheet_count()
  if seen < middle {
    design.sheet(seen / 2).pages[if seen % 2 == 0 { 1 } else { 2 }]
  } else {
    design.sheet(design.sheet_count() - 1 - (seen - middle) / 2).pages[if seen % 2 == 0 {
      3
    } else {
      0
    }]
  }
}

pub proof fn folded_pages_are_in_order(design: Design, seen: Size) {
  require seen < design.pages.size
  claim page_read(design, seen) == design.pages[seen]
}

test "the sheets of a booklet of 4 pages, and of one of 12" {
  expect page_numbers(4, 0) == [4, 1, 2, 3]
  expect page_numbers(12, 0) == [12, 1, 2, 11]
  expect page_numbers(12, 1) == [10, 3, 4, 9]
  expect page_numbers(12, 2) == [8, 5, 6, 7]
  expect position_of(12, each(3, 4, 9, 10)) == 1
}
