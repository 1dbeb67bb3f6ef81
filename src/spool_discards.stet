// The list of sheets that staff have to throw away.
part of spool

spec fn lists(discards: [Discard], name: Name, sheet: Sheet, count: Int) -> Bool {
  any discard in discards {
    discard.placed.name == name and discard.placed.sheet == sheet and discard.count == count
  }
}

// It's the outermost place that had this sheet in `design`, and doesn't among the `remaining`
// sheets.
spec fn PlacedSheet.is_first_lost(self, design: Design, remaining: [Sheet]) -> Bool {
  @is_in(design)
    and remaining.get(@position) != @sheet
    and every at in 0..@position { design.sheet(at) != @sheet or remaining.get(at) == @sheet }
}

// A sheet that's left in fewer places keeps the copies that those need, and any other keeps them
// all. The rest are newly listed to be thrown away, in one entry for each sheet, with their counts
// and their places, and nothing else is.
spec fn is_sorted_out(before: Spool, after: Spool) -> Bool {
  added = after.discards[before.discards.size..]
  (every discard in added {
    placed = discard.placed
    surplus = before.counted(placed.name, placed.sheet) - after.counted(placed.name, placed.sheet)
    0 < discard.count == surplus
      and before.booklets.get(placed.name) is some(wanted)
      and placed.is_first_lost(wanted.design, after.sheets(placed.name))
  })
    and (every later, discard in added {
      every at in 0..later { added[at].placed.sheet != discard.placed.sheet }
    })
    and every name: Name, sheet: Sheet {
      (had, kept) = (before.counted(name, sheet), after.counted(name, sheet))
      if after.places(name, sheet) < before.places(name, sheet) {
        kept == min(had, after.needed(name, sheet))
          and (kept == had or lists(added, name, sheet, had - kept))
      } else {
        kept == had
      }
    }
}

// `design` is what the piles were printed for, and `remaining` has the booklet's sheets as they are
// now.
fn Spool.list_piles(
  edit self,
  name: Name,
  design: Design,
  remaining: [Sheet],
  piles: Map<Sheet, Size>,
  reason: DiscardReason,
  now: Moment,
) {
  claim identical(@booklets, old @booklets)
  claim every discard in @discards[(old @discards).size..] {
    discard.placed.name == name
      and discard.placed.is_first_lost(design, remaining)
      and discard.count > 0
      and piles.get(discard.placed.sheet) == discard.count
      and discard.reason == reason
  }

  claim every sheet, count in piles {
    count == 0 or lists(@discards[(old @discards).size..], name, sheet, count)
  }

  // If a pile were listed twice, staff would throw away its reprints too.
  claim every later in (old @discards).size..@discards.size {
    every at in (old @discards).size..later {
      @discards[at].placed.sheet != @discards[later].placed.sheet
    }
  }

  for sheet, count in piles {
    invariant every discard in @discards[(old @discards).size..] {
      not _rest.has(discard.placed.sheet)
    }

    // Each pile so far has been listed, unless it's empty.
    invariant every done, copies in piles {
      _rest.has(done) or copies == 0 or lists(@discards[(old @discards).size..], name, done, copies)
    }

    position = first_lost_place(sheet, design, remaining)
    placed = PlacedSheet { name, sheet, position, page_count: design.pages.size }
    if count > 0 {
      @list_discard(placed, count, reason, now, @good_pile_moved_to(name, position, design))
    }
  }
}

// If the sheet that's now at `position` has good copies, returns its outermost place in `earlier`.
fn Spool.good_pile_moved_to(self, name: Name, position: Size, earlier: Design) -> Size? {
  wanted = try @booklets.get(name)
  if position >= wanted.design.sheet_count() { return none }
  sheet = wanted.design.sheet(position)
  if wanted.counted(sheet) > 0 { earlier.sheets().find(sheet) } else { none }
}

fn first_lost_place(sheet: Sheet, design: Design, remaining: [Sheet]) -> Size {
  for position in 0..design.sheet_count() {
    if design.sheet(position) == sheet and remaining.get(position) != sheet { return position }
  }

  panic("a pile is only listed if its sheet has lost a place")
}

fn Spool.list_discard(
  edit self,
  placed: PlacedSheet,
  count: Size,
  reason: DiscardReason,
  now: Moment,
  replaced_from: Size? = none,
) {
  @last_discard += 1
  @discards.push(Discard {
    number: @last_discard,
    placed,
    count,
    reason,
    listed_at: now,
    replaced_from,
  })
}

pub fn Spool.mark_discarded(edit self, number: Int) {
  claim succeeds == any discard in old @discards { discard.number == number }
  claim if fails { @discards == old @discards }
  claim if succeeds { @discards.size == (old @discards).size - 1 }
  claim every discard in @discards { (old @discards).has(discard) }

  // Nothing that staff haven't thrown away is forgotten.
  claim every discard in old @discards { discard.number == number or @discards.has(discard) }

  at = @discards.find_where(discard => discard.number == number)
    else fail Refusal.no_such_discard(number)
  _ = @discards.remove(at)
}

// This goes by the name alone, so it finds a canceled booklet's sheets too.
pub fn Spool.has_sheets_printing_or_listed(self, name: Name) -> Bool {
  @feeding?.name == name or @discards.any(discard => discard.placed.name == name)
}

// This leaves out whose sheets they are.
pub spec fn Discard.is_same_entry(self, was: Discard) -> Bool {
  self == Discard { ..was, placed: @placed }
    and @placed.sheet == was.placed.sheet
    and @placed.position == was.placed.position
    and @placed.page_count == was.placed.page_count
}

// Notes that a new booklet has taken this name. It was free, so a canceled booklet left these.
fn mark_strays(edit discards: List<Discard>, name: Name) {
  for edit discard in discards {
    if discard.placed.name == name { discard.placed.is_stray = true }
  }
}

// Whether the entry is a canceled booklet's, although another booklet now has its name. A spool
// from before `rename` has no strays marked, so there only the entry's reason can tell.
fn Discard.is_of_canceled_booklet(self) -> Bool { @placed.is_stray or @reason is :canceled }
