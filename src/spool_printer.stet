// The printer's state: its paper, the sheet that's with it, and whether it's stopped.
part of spool

pub fn Spool.ask_for_paper(edit self) { @is_changing_paper = true }

pub fn Spool.load(edit self, paper: Paper) {
  claim @paper == paper and not @is_changing_paper
  claim @is_feed_in_doubt
    == (old @is_feed_in_doubt or (@feeding is some(fed) and fed.sheet.paper != paper))

  if @feeding is some(fed) and fed.sheet.paper != paper { @is_feed_in_doubt = true }
  @paper = paper
  @is_changing_paper = false
}

pub fn Spool.can_feed(self) -> Bool {
  @feeding is none and @hold is none and not @is_changing_paper
}

// Notes that a sheet is about to go to the printer, and returns it.
pub fn Spool.feed(edit self, name: Name, position: Size) -> PlacedSheet {
  require @can_feed() and @booklets.has(name)
  require @booklets[name].to_print()[position] > 0
  require @paper == @booklets[name].design.sheet(position).paper
  claim @feeding == result and result.name == name and result.position == position
  claim old @feeding is none and @hold is none and not @is_changing_paper
  claim @paper == result.sheet.paper and not @is_feed_in_doubt and not @is_feed_displaced
  claim result.is_in(@booklets[name].design)
  claim @booklets[name].is_short_of(result.sheet, @booklets[name].copies)

  // Nothing is printed for a draft but what its proof lacks.
  claim @booklets[name].proof_number is none or @booklets[name].is_short_of(result.sheet, 1)

  design = @booklets[name].design
  placed = PlacedSheet {
    name,
    sheet: design.sheet(position),
    position,
    page_count: design.pages.size,
  }

  @feeding = placed
  @is_feed_in_doubt = false
  @is_feed_displaced = false
  placed
}

spec fn Spool.is_wanted(self, name: Name, sheet: Sheet) -> Bool {
  @booklets.get(name) is some(wanted) and wanted.design.has(sheet)
}

// Notes what came of the sheet that was with the printer.
pub fn Spool.settle(edit self, outcome: Outcome, now: Moment) {
  // One count goes up by one, and only for a wanted sheet that was confirmed. If it has lost a
  // place since it was fed, the booklet has to be short of it too.
  claim every name: Name, sheet: Sheet {
    was_fed = (old @feeding) is some(placed) and placed.name == name and placed.sheet == sheet
    is_good = was_fed
      and outcome is :confirmed
      and not old @is_feed_in_doubt
      and @is_wanted(name, sheet)
      and (not old @is_feed_displaced or (old self).counted(name, sheet) < @needed(name, sheet))
    @counted(name, sheet) == (old self).counted(name, sheet) + if is_good { 1 } else { 0 }
  }

  // A sheet that may have come out is either counted or listed to be thrown away, and not both.
  claim if (old @feeding) is some(placed) {
    added = @discards[(old @discards).size..]
    if outcome is :not_sent(_) | :bad_page(_)
        or @counted(placed.name, placed.sheet) > (old self).counted(placed.name, placed.sheet) {
      added.is_empty()
    } else {
      added.size == 1
        and added[0].placed == placed
        and added[0].count == 1
        and (added[0].reason is :unconfirmed)
          == (outcome is not :confirmed or old @is_feed_in_doubt)
    }
  }

  claim @feeding is none
  claim if outcome is :confirmed and not old @is_feed_in_doubt {
    @hold == old @hold
  } else if outcome is :bad_page(page) {
    @hold == some(:bad_page(page))
  } else {
    @hold is some(:fault(_))
  }

  fed = @feeding.take() else panic("only a sheet that was fed has an outcome")
  match outcome {
    :confirmed if @is_feed_in_doubt => {
      @list_discard(fed, 1, :unconfirmed, now)
      @hold = :fault("the paper was changed during a sheet")
    }
    // The booklet may have been corrected or canceled while this sheet was printing.
    :confirmed => if not count_in(edit @booklets, fed, @is_feed_displaced) {
      @list_discard(fed, 1, if @booklets.has(fed.name) { :outdated } else { :canceled }, now)
    }
    :unconfirmed(problem) => {
      @list_discard(fed, 1, :unconfirmed, now)
      @hold = :fault(problem)
    }
    :not_sent(problem) => @hold = :fault(problem)
    :bad_page(page) => @hold = :bad_page(page)
  }
}

fn count_in(edit booklets: Map<Name, Booklet>, fed: PlacedSheet, is_displaced: Bool) -> Bool {
  edit wanted = booklets.get(fed.name) else return false
  if is_displaced and wanted.counted(fed.sheet) >= wanted.needed(fed.sheet) { return false }
  wanted.count(fed.sheet)
}

pub fn Spool.pause(edit self) {
  if @hold is none { @hold = :paused }
}

// An unconfirmed sheet can only be told from the good ones while it's the last that came out.
pub fn Spool.resume(edit self) {
  claim succeeds == every discard in @discards { discard.reason is not :unconfirmed }
  claim @hold == if succeeds { none } else { old @hold }

  if @discards.first_where(discard => discard.reason is :unconfirmed) is some(discard) {
    fail Refusal.not_yet_discarded(discard.number)
  }

  @hold = none
}
