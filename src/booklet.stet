// One booklet: its present text, and how many good copies of each sheet have been printed.
// A function named `spec_f` tells the claims what `f` has to return, so it mustn't call `f`.
import json { Json }
import ./labels
import ./layout { Design, Sheet, places_among }

pub type Copies = Int where 1 <= it <= 10_000

// Sheets are counted by what's on them and not by where they go, so a good one is still good if a
// correction moves it.
pub type Booklet {
  pub service: Moment,
  pub copies: Copies,
  pub readonly design: Design,
  pub readonly piles: Map<Sheet, Size> = Map(),
  // Only a draft has one. Without it, the booklet is approved.
  pub proof_number: Int? = none,
}
  // Only the present text on the present paper is ever counted.
  claim every sheet, _ in @piles { @design.has(sheet) }

pub Booklet is Json

pub fn Booklet.new(service: Moment, copies: Copies, design: Design) -> Booklet {
  Booklet { service, copies, design }
}

pub fn Booklet.is_draft(self) -> Bool { @proof_number is not none }

// The family keeps a draft's proof, so that's an extra copy.
pub spec fn Booklet.spec_copies_with_proof(self) -> Int {
  if @proof_number is none { @copies } else { @copies + 1 }
}

pub fn Booklet.copies_with_proof(self) -> Size {
  claim result == @spec_copies_with_proof()

  if @is_draft() { @copies + 1 } else { @copies }
}

// A draft's run is held until it's approved, so just its proof may be printed.
pub spec fn Booklet.spec_copies_to_print(self) -> Int {
  if @proof_number is none { @copies } else { 1 }
}

fn Booklet.copies_to_print(self) -> Size {
  claim result == @spec_copies_to_print()

  if @is_draft() { 1 } else { @copies }
}

// How many of this sheet go into all of the copies, with any proof.
pub spec fn Booklet.spec_needed(self, sheet: Sheet) -> Int {
  @spec_copies_with_proof() * @design.spec_places(sheet)
}

pub fn Booklet.needed(self, sheet: Sheet) -> Size {
  claim result == @spec_needed(sheet)

  @copies_with_proof() * @design.places(sheet)
}

pub fn Booklet.counted(self, sheet: Sheet) -> Size { @piles.get(sheet) else 0 }

// Counts one more copy of a sheet. Returns false if it isn't one of the booklet's sheets.
pub fn Booklet.count(edit self, sheet: Sheet) -> Bool {
  claim result == @design.has(sheet)
  claim every other: Sheet {
    @counted(other) == (old self).counted(other) + if result and other == sheet { 1 } else { 0 }
  }

  if not @design.has(sheet) { return false }
  @piles[sheet] = @counted(sheet) + 1
  true
}

pub fn Booklet.uncount(edit self, sheet: Sheet, count: Size) {
  require count <= @counted(sheet)
  claim every other: Sheet {
    @counted(other) == (old self).counted(other) - if other == sheet { count } else { 0 }
  }

  if edit @piles.get(sheet) is some(pile) { pile -= count }
}

// Makes `design` the present text, and returns the copies that it has no place for. A sheet that's
// left in fewer places keeps just what those need, and any other keeps its spares too.
pub fn Booklet.revise(edit self, design: Design) -> Map<Sheet, Size> {
  claim @design == design and @copies == old @copies and @service == old @service
  claim @proof_number == old @proof_number
  claim every sheet: Sheet {
    @counted(sheet) + (result.get(sheet) else 0) == (old self).counted(sheet)
  }

  claim every sheet: Sheet {
    if design.spec_places(sheet) < (old @design).spec_places(sheet) {
      @counted(sheet) == min((old self).counted(sheet), @spec_needed(sheet))
    } else {
      not result.has(sheet)
    }
  }

  printed = replace(edit @piles, Map())
  (earlier, sheets) = (@design.sheets(), design.sheets())
  @design = design

  var outdated = Map<Sheet, Size>()
  for sheet, count in printed {
    places = places_among(sheets, sheet)
    good = if places < places_among(earlier, sheet) { min(count, @needed(sheet)) } else { count }
    if places > 0 { @piles[sheet] = good }
    if good < count { outdated[sheet] = count - good }
  }

  outdated
}

// The family keeps the proof, so one whole copy comes off the counts.
pub fn Booklet.approve(edit self) {
  require @is_draft() and @is_proof_printed()
  claim @design == old @design and @copies == old @copies and @service == old @service
  claim @proof_number is none
  claim every sheet: Sheet {
    @counted(sheet) == (old self).counted(sheet) - @design.spec_places(sheet)
  }

  for sheet, edit count in @piles { count -= @design.places(sheet) }
  @proof_number = none
}

// If its two papers turn out to be the same, a cover's pile may join an inside sheet's.
pub fn Booklet.with_standard_papers(self) -> Booklet {
  design = Design {
    ..@design,
    cover_paper: labels.standard_paper(@design.cover_paper),
    inside_paper: labels.standard_paper(@design.inside_paper),
  }

  sheets = @design.sheets()
  var piles = Map<Sheet, Size>()
  for sheet, count in @piles {
    position = sheets.find(sheet) else panic("a booklet only counts its own sheets")
    piles.get_or_insert(design.sheet(position), 0) += count
  }

  Booklet { ..self, design, piles }
}

// Whether that many copies together need more of this sheet than have been counted.
pub spec fn Booklet.is_short_of(self, sheet: Sheet, copies: Int) -> Bool {
  @counted(sheet) < copies * @design.spec_places(sheet)
}

// No sheet is asked for once there are enough good ones for that many copies, and a sheet that's
// like no other is missing just those that haven't been counted.
spec fn Booklet.is_shortfall(self, missing: [Size], copies: Int) -> Bool {
  missing.size == @design.sheet_count() and every position, count in missing {
    sheet = @design.sheet(position)
    (count == 0 or @is_short_of(sheet, copies))
      and (@design.spec_places(sheet) != 1 or count == max(copies - @counted(sheet), 0))
  }
}

// All that's missing at each position, including a draft's run.
pub fn Booklet.missing(self) -> List<Size> {
  claim @is_shortfall(result, @spec_copies_with_proof())

  @missing_for(@copies_with_proof())
}

// As much of that as may be printed now.
pub fn Booklet.to_print(self) -> List<Size> {
  claim @is_shortfall(result, @spec_copies_to_print())

  @missing_for(@copies_to_print())
}

// Returns how many more of the sheet at each position it takes to make that many copies. Sheets
// that are alike, such as blank ones, share a pile, which goes to each in its turn.
fn Booklet.missing_for(self, copies: Size) -> List<Size> {
  claim @is_shortfall(result, copies)

  sheets = @design.sheets()
  List.filled_by(sheets.size, position => {
    (copies * turn(sheets, position) - @counted(sheets[position])).clamp(0, copies)
  })
}

// Returns this sheet's place among those that are like it, from 1. That's the order they're printed
// in: the inside ones from the outermost, and then the cover.
fn turn(sheets: [Sheet], position: Size) -> Size {
  require position < sheets.size
  claim 1 <= result <= sheets.count(other => other == sheets[position])

  sheet = sheets[position]
  if position == 0 { return places_among(sheets, sheet) }
  places_among(sheets[1..=position], sheet)
}

pub fn Booklet.sheets_needed(self) -> Int { @copies_with_proof() * @design.sheet_count() }

// Whether there are sheets for every copy, and for any proof too.
pub fn Booklet.is_printed(self) -> Bool {
  claim result == @spec_has_sheets_for(@spec_copies_with_proof())

  @has_sheets_for(@copies_with_proof())
}

// Whether there are sheets for one whole copy.
pub fn Booklet.is_proof_printed(self) -> Bool {
  claim result == @spec_has_sheets_for(1)

  @has_sheets_for(1)
}

pub spec fn Booklet.spec_has_sheets_for(self, copies: Int) -> Bool {
  every position in 0..@design.sheet_count() { not @is_short_of(@design.sheet(position), copies) }
}

fn Booklet.has_sheets_for(self, copies: Size) -> Bool {
  claim result == @spec_has_sheets_for(copies)

  sheets = @design.sheets()
  sheets.all(sheet => @counted(sheet) >= copies * places_among(sheets, sheet))
}
