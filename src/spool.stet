// All that the daemon knows, and every way that it can change. Nothing here touches the system.
// This file has what's saved and the rules for all changes, and its parts make the changes.
import json { Json }
import ./booklet { Booklet, Copies }
import ./labels { Name, Paper }
import ./layout { Design, Digest, Sheet }

part spool_discards, spool_orders, spool_printer, spool_rename, spool_service_order

pub const max_booklets = 500

pub type Refusal =
  | name_taken(Name)
  | name_has_sheets(Name)
  | no_such_booklet(Name)
  | too_many_booklets
  | not_complete(Name)
  | not_a_draft(Name)
  | other_proof(name: Name, current: Int)
  | proof_not_printed(Int)
  | proof_may_be_bad(Int)
  | service_passed
  | page_count(Size)
  | no_such_page(page: Int, page_count: Size)
  | empty_page(Int)
  | too_few_printed(Size)
  | no_such_discard(Int)
  | not_yet_discarded(Int)

// A sheet, and where it stood in its booklet when it was fed, or when it was last approved.
pub data PlacedSheet {
  name: Name,
  sheet: Sheet,
  position: Size,
  page_count: Size,
  // Its booklet was canceled, and another has since taken the name. Only entries on the list are
  // marked now, but saved spools have the flag here. An earlier release also marked the sheet that
  // was printing, which becomes an entry, flag and all, as soon as the daemon opens such a spool.
  is_stray: Bool = false,
} where position < page_count / 4

pub PlacedSheet is Json { omits_defaults = true }

// A page whose copy in the spool can't be printed. `problem` goes on from the booklet's name.
pub data BadPage { name: Name, number: Int, problem: Text }

// What came of feeding a sheet. Each text says what went wrong. After :unconfirmed there may be a
// whole sheet, a spoiled one or none, and after :not_sent or :bad_page there's certainly none.
pub type Outcome = confirmed | unconfirmed(Text) | not_sent(Text) | bad_page(BadPage)

// Why nothing more is printed until staff resume.
pub type Hold = paused | fault(Text) | bad_page(BadPage)

pub type DiscardReason = unconfirmed | outdated | canceled

// Printed sheets that staff have to throw away. They all came out before `listed_at`, which tells
// them from their reprints.
pub data Discard {
  number: Int,
  placed: PlacedSheet,
  count: Size,
  reason: DiscardReason,
  listed_at: Moment,
  // If a correction moved a good pile into this one's place, this is where that pile was before.
  replaced_from: Size? = none,
}

pub type Spool {
  // In the order that they were submitted.
  pub readonly booklets: Map<Name, Booklet> = Map(),
  pub readonly paper: Paper? = none,
  // Staff have been asked to change the paper and haven't answered, so it may be out of date.
  pub readonly is_changing_paper: Bool = false,
  // The sheet that's with the printer.
  pub readonly feeding: PlacedSheet? = none,
  // Other paper has been loaded since that sheet was fed, so it may be on either.
  is_feed_in_doubt: Bool = false,
  // A correction has taken a place from that sheet since it was fed, so it may be one too many.
  is_feed_displaced: Bool = false,
  pub readonly hold: Hold? = none,
  // Each stays here until staff say that they've thrown it away. No number is used twice.
  pub readonly discards: List<Discard> = [],
  last_discard: Int = 0,
  // This is none until there's been a draft, so that it's left out of the saved state.
  last_proof: Int? = none,
}
  // Only the printer's answer adds to a count. These claims go by name, so `rename` has its own.
  claim every method except [settle, rename] {
    every name: Name, sheet: Sheet { @counted(name, sheet) <= (old self).counted(name, sheet) }
  }

  // Only staff change what's wanted.
  claim every method except [submit, correct, approve, rename, cancel, collect] {
    every name: Name { has_same_order(old self, self, name) }
  }

  // A new proof always takes the next number, so none is used twice.
  claim every method except [submit, correct] { @last_proof == old @last_proof }
  claim every method { (@last_proof else 0) >= ((old @last_proof) else 0) }

  // A good sheet stays counted until staff say otherwise.
  claim every method except [correct, approve, rename, cancel, collect, spoil] {
    every name: Name, sheet: Sheet { @counted(name, sheet) >= (old self).counted(name, sheet) }
  }

  // Only staff take something off the list to throw away, or end a hold.
  claim every method except [mark_discarded, submit, rename] {
    @discards.starts_with(old @discards)
  }
  claim every method except [resume] { (old @hold) is none or @hold is not none }

  // Only staff say which paper is loaded, and the question stays open until they do.
  claim every method except [load] {
    @paper == old @paper and (@is_changing_paper or not old @is_changing_paper)
  }

  // The sheet that's with the printer isn't forgotten, and nor is a doubt about its paper or place.
  claim every method except [feed, settle, rename] { @feeding == old @feeding }
  claim every method except [feed, load] { @is_feed_in_doubt == old @is_feed_in_doubt }
  claim every method except [feed, correct] { @is_feed_displaced == old @is_feed_displaced }

  // Each entry that's added to that list gets a number that none has had before.
  claim every method except [mark_discarded] {
    every at, discard in @discards[(old @discards).size..] {
      discard.number == old @last_discard + at + 1
    }
  }

  claim every method {
    @last_discard == old @last_discard + max(@discards.size - (old @discards).size, 0)
  }

  // Nothing else is added to it, so staff are never told to throw away a sheet for no reason.
  claim every method except [
    mark_discarded,
    settle,
    submit,
    correct,
    rename,
    cancel,
    list_piles,
    list_discard,
  ] { @discards == old @discards }

pub Spool is Json { is_saved = true }

spec fn Spool.counted(self, name: Name, sheet: Sheet) -> Int {
  if @booklets.get(name) is some(wanted) { wanted.counted(sheet) } else { 0 }
}

spec fn Spool.sheets(self, name: Name) -> [Sheet] {
  if @booklets.get(name) is some(wanted) { wanted.design.sheets() } else { [] }
}

spec fn Spool.places(self, name: Name, sheet: Sheet) -> Int {
  if @booklets.get(name) is some(wanted) { wanted.design.spec_places(sheet) } else { 0 }
}

spec fn Spool.needed(self, name: Name, sheet: Sheet) -> Int {
  if @booklets.get(name) is some(wanted) { wanted.spec_needed(sheet) } else { 0 }
}

// Whether this booklet is wanted, and if so when, how many, with what text and as which proof,
// hasn't changed.
spec fn has_same_order(before: Spool, after: Spool, name: Name) -> Bool {
  was = before.booklets.get(name) else return not after.booklets.has(name)
  after.booklets.get(name) is some(wanted)
    and wanted.service == was.service
    and wanted.copies == was.copies
    and wanted.design == was.design
    and wanted.proof_number == was.proof_number
}

// Staff find a sheet by its position and its page numbers, so those have to be the sheet's own.
spec fn PlacedSheet.is_in(self, design: Design) -> Bool {
  @page_count == design.pages.size and design.sheet(@position) == @sheet
}

pub fn Spool.new() -> Spool { Spool {} }

pub fn Spool.with_standard_papers(self) -> Spool {
  var state = copy self
  state.paper = @paper.map(paper => labels.standard_paper(paper))
  for name, wanted in @booklets { state.booklets[name] = wanted.with_standard_papers() }
  if edit state.feeding is some(fed) { fed.sheet.paper = labels.standard_paper(fed.sheet.paper) }
  for edit discard in state.discards {
    discard.placed.sheet.paper = labels.standard_paper(discard.placed.sheet.paper)
  }

  state
}

// Returns the pages whose files are still needed.
pub fn Spool.pages_in_use(self) -> Set<Digest> {
  claim every _, wanted in @booklets {
    every page in wanted.design.pages { result.has(page) }
  }

  claim if @feeding is some(fed) {
    every page in fed.sheet.pages { result.has(page) }
  }

  var pages = Set<Digest>()
  for _, wanted in @booklets { pages.extend(wanted.design.pages) }
  if @feeding is some(fed) { pages.extend(fed.sheet.pages) }
  pages
}
