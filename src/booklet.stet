// One booklet: its approved text, and how many good copies of each sheet have been printed.
import json { Json }
import ./labels
import ./layout { Design, Sheet }

pub type Copies = Int where 1 <= it <= 10_000

// Sheets are counted by what's on them and not by where they go, so a good one is still good if a
// correction moves it.
pub type Booklet {
  pub service: Moment,
  pub copies: Copies,
  pub readonly design: Design,
  pub readonly piles: Map<Sheet, Size> = Map(),
}
  // Only the approved text on the approved paper is ever counted.
  claim every sheet, _ in @piles { @design.has(sheet) }

pub Booklet is Json

pub fn Booklet.new(service: Moment, copies: Copies, design: Design) -> Booklet {
  Booklet { service, copies, design }
}

pub fn Booklet.counted(self, sheet: Sheet) -> Size { @piles.get(sheet) else 0 }

// Counts one more copy of a sheet. Returns false if it isn't one of the approved sheets.
pub fn Booklet.count(edit self, sheet: Sheet) -> Bool {
  claim result == @design.has(sheet)
  claim every other: Sheet {
    @counted(other) == (old self).counted(other) + if result and other == sheet { 1 } else { 0 }
  }

  if not @design.has(sheet) { return false }
  @piles[sheet] = @counted(sheet) + 1
  true
}

pub fn Booklet.uncount(edit self, sheet: Sheet, count: Size) {
  require count <= @counted(sheet)
  claim every other: Sheet {
    @counted(other) == (old self).counted(other) - if other == sheet { count } else { 0 }
  }

  if edit @piles.get(sheet) is some(pile) { pile -= count }
}

// Makes `design` the approved text, and returns the copies that it has no place for. A sheet that's
// left in fewer places keeps just what those need, and any other keeps its spares too.
pub fn Booklet.revise(edit self, design: Design) -> Map<Sheet, Size> {
  claim @design == design and @copies == old @copies and @service == old @service
  claim every sheet: Sheet {
    @counted(sheet) + (result.get(sheet) else 0) == (old self).counted(sheet)
  }

  claim every sheet: Sheet {
    if design.uses(sheet) < (old @design).uses(sheet) {
      @counted(sheet) == min((old self).counted(sheet), @copies * design.uses(sheet))
    } else {
      not result.has(sheet)
    }
  }

  var kept = Map<Sheet, Size>(), outdated = Map<Sheet, Size>()
  for sheet, count in @piles {
    places = design.count_places(sheet)
    good = if places < @design.count_places(sheet) { min(count, @copies * places) } else { count }
    if places > 0 { kept[sheet] = good }
    if good < count { outdated[sheet] = count - good }
  }

  @piles = kept
  @design = design
  outdated
}

// If its two papers turn out to be the same, a cover's pile may join an inside sheet's.
pub fn Booklet.with_standard_papers(self) -> Booklet {
  design = Design {
    ..@design,
    cover_paper: labels.standard_paper(@design.cover_paper),
    inside_paper: labels.standard_paper(@design.inside_paper),
  }

  sheets = @design.sheets()
  var piles = Map<Sheet, Size>()
  for sheet, count in @piles {
    position = sheets.find(sheet) else panic("a booklet only counts its own sheets")
    piles.get_or_insert(design.sheet(position), 0) += count
  }

  Booklet { ..self, design, piles }
}

// Whether all of the copies together need more of this sheet than have been counted.
pub spec fn Booklet.is_short_of(self, sheet: Sheet) -> Bool {
  @counted(sheet) < @copies * @design.uses(sheet)
}

// Returns how many more copies have to be printed of the sheet at each position. Sheets that are
// alike, such as blank ones, share a pile, which goes to each in its turn.
pub fn Booklet.missing(self) -> List<Size> {
  claim result.size == @design.sheet_count()

  // No sheet is asked for once there are enough good copies of it.
  claim every position, count in result {
    if count > 0 { @is_short_of(@design.sheet(position)) }
  }

  // A sheet that's like no other is missing just the copies that haven't been counted.
  claim every position, count in result {
    sheet = @design.sheet(position)
    if @design.uses(sheet) == 1 { count == max(@copies - @counted(sheet), 0) }
  }

  sheets = @design.sheets()
  List.filled_by(sheets.size, position => {
    (@copies * turn(sheets, position) - @counted(sheets[position])).clamp(0, @copies)
  })
}

// Returns this sheet's place among those that are like it, from 1. That's the order they're printed
// in: the inside ones from the outermost, and then the cover.
fn turn(sheets: [Sheet], position: Size) -> Size {
  require position < sheets.size
  claim 1 <= result <= sheets.count(other => other == sheets[position])

  sheet = sheets[position]
  if position == 0 { return sheets.count(other => other == sheet) }
  sheets[1..=position].count(other => other == sheet)
}

pub fn Booklet.sheets_needed(self) -> Int { @copies * @design.sheet_count() }

pub fn Booklet.is_printed(self) -> Bool {
  claim result == every position in 0..@design.sheet_count() {
    @counted(@design.sheet(position))
      >= @copies * @design.sheets().count(other => other == @design.sheet(position))
  }

  sheets = @design.sheets()
  sheets.all(sheet => @counted(sheet) >= @copies * sheets.count(other => other == sheet))
}
