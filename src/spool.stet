// All that the daemon knows, and every way that it can change. Nothing here touches the system.
import json { Json }
import ./booklet { Booklet, Copies }
import ./labels { Name, Paper }
import ./layout { Design, Digest, Sheet }

part spool_discards, spool_printer, spool_rename, spool_service_order

pub const max_booklets = 500

pub type Refusal =
  | name_taken(Name)
  | name_has_sheets(Name)
  | no_such_booklet(Name)
  | too_many_booklets
  | not_complete(Name)
  | not_a_draft(Name)
  | other_proof(name: Name, current: Int)
  | proof_not_printed(Int)
  | proof_may_be_bad(Int)
  | service_passed
  | page_count(Size)
  | no_such_page(page: Int, page_count: Size)
  | empty_page(Int)
  | too_few_printed(Size)
  | no_such_discard(Int)
  | not_yet_discarded(Int)

// A sheet, and where it stood in its booklet when it was fed, or when it was last approved.
pub data PlacedSheet {
  name: Name,
  sheet: Sheet,
  position: Size,
  page_count: Size,
  // Its booklet was canceled, and another has since taken the name.
  is_stray: Bool = false,
} where position < page_count / 4

pub PlacedSheet is Json { omits_defaults = true }

// A page whose copy in the spool can't be printed. `problem` goes on from the booklet's name.
pub data BadPage { name: Name, number: Int, problem: Text }

// What came of feeding a sheet. Each text says what went wrong. After :unconfirmed there may be a
// whole sheet, a spoiled one or none, and after :not_sent or :bad_page there's certainly none.
pub type Outcome = confirmed | unconfirmed(Text) | not_sent(Text) | bad_page(BadPage)

// Why nothing more is printed until staff resume.
pub type Hold = paused | fault(Text) | bad_page(BadPage)

pub type DiscardReason = unconfirmed | outdated | canceled

// Printed sheets that staff have to throw away. They all came out before `listed_at`, which tells
// them from their reprints.
pub data Discard {
  number: Int,
  placed: PlacedSheet,
  count: Size,
  reason: DiscardReason,
  listed_at: Moment,
  // If a correction moved a good pile into this one's place, this is where that pile was before.
  replaced_from: Size? = none,
}

pub type Spool {
  // In the order that they were submitted.
  pub readonly booklets: Map<Name, Booklet> = Map(),
  pub readonly paper: Paper? = none,
  // Staff have been asked to change the paper and haven't answered, so it may be out of date.
  pub readonly is_changing_paper: Bool = false,
  // The sheet that's with the printer.
  pub readonly feeding: PlacedSheet? = none,
  // Other paper has been loaded since that sheet was fed, so it may be on either.
  is_feed_in_doubt: Bool = false,
  // A correction has taken a place from that sheet since it was fed, so it may be one too many.
  is_feed_displaced: Bool = false,
  pub readonly hold: Hold? = none,
  // Each stays here until staff say that they've thrown it away. No number is used twice.
  pub readonly discards: List<Discard> = [],
  last_discard: Int = 0,
  // This is none until there's been a draft, so that it's left out of the saved state.
  last_proof: Int? = none,
}
  // Only the printer's answer adds to a count. These claims go by name, so `rename` has its own.
  claim every method except [settle, rename] {
    every name: Name, sheet: Sheet { @counted(name, sheet) <= (old self).counted(name, sheet) }
  }

  // Only staff change what's wanted.
  claim every method except [submit, correct, approve, rename, cancel, collect] {
    every name: Name { has_same_order(old self, self, name) }
  }

  // A new proof always takes the next number, so none is used twice.
  claim every method except [submit, correct] { @last_proof == old @last_proof }
  claim every method { (@last_proof else 0) >= ((old @last_proof) else 0) }

  // A good sheet stays counted until staff say otherwise.
  claim every method except [correct, approve, rename, cancel, collect, spoil] {
    every name: Name, sheet: Sheet { @counted(name, sheet) >= (old self).counted(name, sheet) }
  }

  // Only staff take something off the list to throw away, or end a hold.
  claim every method except [mark_discarded, submit, rename] {
    @discards.starts_with(old @discards)
  }
  claim every method except [resume] { (old @hold) is none or @hold is not none }

  // Only staff say which paper is loaded, and the question stays open until they do.
  claim every method except [load] {
    @paper == old @paper and (@is_changing_paper or not old @is_changing_paper)
  }

  // The sheet that's with the printer isn't forgotten, and nor is a doubt about its paper or place.
  claim every method except [feed, settle, rename] { @feeding == old @feeding }
  claim every method except [feed, load] { @is_feed_in_doubt == old @is_feed_in_doubt }
  claim every method except [feed, correct] { @is_feed_displaced == old @is_feed_displaced }

  // Each entry that's added to that list gets a number that none has had before.
  claim every method except [mark_discarded] {
    every at, discard in @discards[(old @discards).size..] {
      discard.number == old @last_discard + at + 1
    }
  }

  claim every method {
    @last_discard == old @last_discard + max(@discards.size - (old @discards).size, 0)
  }

  // Nothing else is added to it, so staff are never told to throw away a sheet for no reason.
  claim every method except [
    mark_discarded,
    settle,
    submit,
    correct,
    rename,
    cancel,
    list_piles,
    list_discard,
  ] { @discards == old @discards }

pub Spool is Json { is_saved = true }

spec fn Spool.counted(self, name: Name, sheet: Sheet) -> Int {
  if @booklets.get(name) is some(wanted) { wanted.counted(sheet) } else { 0 }
}

spec fn Spool.sheets(self, name: Name) -> [Sheet] {
  if @booklets.get(name) is some(wanted) { wanted.design.sheets() } else { [] }
}

spec fn Spool.places(self, name: Name, sheet: Sheet) -> Int {
  if @booklets.get(name) is some(wanted) { wanted.design.uses(sheet) } else { 0 }
}

spec fn Spool.needed(self, name: Name, sheet: Sheet) -> Int {
  if @booklets.get(name) is some(wanted) {
    wanted.allowed_copies() * wanted.design.uses(sheet)
  } else {
    0
  }
}

// Whether this booklet is wanted, and if so when, how many, with what text and as which proof,
// hasn't changed.
spec fn has_same_order(before: Spool, after: Spool, name: Name) -> Bool {
  was = before.booklets.get(name) else return not after.booklets.has(name)
  after.booklets.get(name) is some(wanted)
    and wanted.service == was.service
    and wanted.copies == was.copies
    and wanted.design == was.design
    and wanted.proof_number == was.proof_number
}

pub spec fn Spool.proof_of(self, name: Name) -> Int? { (try @booklets.get(name)).proof_number }

// One whole copy of the draft's present sheets is counted, and no bad sheet could be among them.
pub spec fn Spool.has_ready_proof(self, name: Name) -> Bool {
  @booklets.get(name) is some(wanted)
    and wanted.proof_number is not none
    and (every position in 0..wanted.design.sheet_count() {
      not wanted.is_short_of(wanted.design.sheet(position), 1)
    })
    and @feeding?.name != name
    and every discard in @discards { discard.placed.name != name }
}

spec fn has_new_proof(before: Spool, after: Spool, name: Name) -> Bool {
  after.last_proof is some(number)
    and number == (before.last_proof else 0) + 1
    and after.proof_of(name) == number
}

// Pages 1 and 2 and the last two are on the cover, the next two from each end on the sheet inside
// it, and so on.
spec fn Spool.sheet_with_page(self, name: Name, page: Int) -> Sheet? {
  design = (try @booklets.get(name)).design
  if page < 1 or page > design.pages.size { return none }
  leaf = (page - 1) / 2
  design.sheet(if leaf < design.sheet_count() { leaf } else { 2 * design.sheet_count() - 1 - leaf })
}

// Staff find a sheet by its position and its page numbers, so those have to be the sheet's own.
spec fn PlacedSheet.is_in(self, design: Design) -> Bool {
  @page_count == design.pages.size and design.sheet(@position) == @sheet
}

pub fn Spool.new() -> Spool { Spool {} }

pub fn Spool.with_standard_papers(self) -> Spool {
  var state = copy self
  state.paper = @paper.map(paper => labels.standard_paper(paper))
  for name, wanted in @booklets { state.booklets[name] = wanted.with_standard_papers() }
  if edit state.feeding is some(fed) { fed.sheet.paper = labels.standard_paper(fed.sheet.paper) }
  for edit discard in state.discards {
    discard.placed.sheet.paper = labels.standard_paper(discard.placed.sheet.paper)
  }

  state
}

pub fn Spool.submit(
  edit self,
  name: Name,
  service: Moment,
  copies: Copies,
  design: Design,
  as_draft: Bool = false,
) {
  claim succeeds == (not (old @booklets).has(name) and (old @booklets).size < max_booklets)
  claim if succeeds {
    @booklets.get(name) is some(added)
      and added.service == service
      and added.copies == copies
      and added.design == design
      and if as_draft { has_new_proof(old self, self, name) } else { added.proof_number is none }
  }

  claim every other: Name {
    (succeeds and other == name) or has_same_order(old self, self, other)
  }

  // The list reads as it did.
  claim @discards.size == (old @discards).size and every at, was in old @discards {
    placed = @discards[at].placed
    @discards[at].is_same_entry(was)
      and placed.name == was.placed.name
      and placed.is_stray == (was.placed.is_stray or (succeeds and placed.name == name))
  }

  if @booklets.has(name) { fail Refusal.name_taken(name) }
  if @booklets.size >= max_booklets { fail Refusal.too_many_booklets }
  var wanted = Booklet.new(service, copies, design)
  if as_draft {
    @last_proof = (@last_proof else 0) + 1
    wanted.proof_number = @last_proof
  }

  @booklets[name] = wanted

  // The name was free, so whatever has it was left by a canceled booklet.
  for edit discard in @discards {
    if discard.placed.name == name { discard.placed.is_stray = true }
  }
}

pub fn Spool.correct(
  edit self,
  name: Name,
  service: Moment,
  copies: Copies,
  design: Design,
  as_draft: Bool,
  now: Moment,
) {
  claim succeeds == (old @booklets).has(name)
  claim if succeeds {
    @booklets.get(name) is some(changed)
      and changed.service == service
      and changed.copies == copies
      and changed.design == design
  }

  claim every other: Name { other == name or has_same_order(old self, self, other) }

  // A proof's number stands for one list of sheets, and a correction approves nothing.
  claim if succeeds {
    was_draft = (old self).proof_of(name) is not none
    if (as_draft and not was_draft) or (was_draft and @sheets(name) != (old self).sheets(name)) {
      has_new_proof(old self, self, name)
    } else {
      @proof_of(name) == (old self).proof_of(name) and @last_proof == old @last_proof
    }
  }

  claim if fails { identical(self, old self) }
  claim if succeeds { is_sorted_out(old self, self) }
  claim if succeeds {
    @is_feed_displaced
      == (old @is_feed_displaced
        or (@feeding is some(fed)
          and fed.name == name
          and (@sheets(name).get(fed.position) != fed.sheet
            or @places(name, fed.sheet) < (old self).places(name, fed.sheet))))
  }

  edit wanted = @booklets.get(name) else fail Refusal.no_such_booklet(name)
  earlier = copy wanted.design
  needs_new_proof = if wanted.is_draft() { design.sheets() != earlier.sheets() } else { as_draft }
  if needs_new_proof {
    @last_proof = (@last_proof else 0) + 1
    wanted.proof_number = @last_proof
  }

  wanted.service = service
  wanted.copies = copies
  outdated = wanted.revise(design)
  @list_piles(name, earlier, design.sheets(), outdated, :outdated, now)

  // Even if its own place is left, the copies of an identical sheet that lost one may now fill it.
  if @feeding is some(fed) and fed.name == name {
    if design.sheets().get(fed.position) != fed.sheet
        or design.count_places(fed.sheet) < earlier.count_places(fed.sheet) {
      @is_feed_displaced = true
    }
  }
}

pub fn Spool.approve(edit self, name: Name, number: Int) {
  claim succeeds == ((old self).has_ready_proof(name) and (old self).proof_of(name) == number)
  claim if succeeds {
    (was, approved) = ((old @booklets)[name], @booklets[name])
    approved.proof_number is none
      and approved.service == was.service
      and approved.copies == was.copies
      and approved.design == was.design
  }

  claim every other: Name {
    (succeeds and other == name) or has_same_order(old self, self, other)
  }

  // The copy that the family keeps is no longer counted.
  claim every other: Name, sheet: Sheet {
    kept = if succeeds and other == name { @places(name, sheet) } else { 0 }
    @counted(other, sheet) == (old self).counted(other, sheet) - kept
  }

  may_be_bad = @may_have_bad_sheets(name)
  edit wanted = @booklets.get(name) else fail Refusal.no_such_booklet(name)
  current = wanted.proof_number else fail Refusal.not_a_draft(name)
  if number != current { fail Refusal.other_proof(name, current) }
  if not wanted.is_printed() { fail Refusal.proof_not_printed(number) }
  if may_be_bad { fail Refusal.proof_may_be_bad(number) }
  wanted.approve()
}

// Forgets a booklet, and lists all of its sheets to be thrown away.
pub fn Spool.cancel(edit self, name: Name, now: Moment) {
  claim succeeds == (old @booklets).has(name)
  claim every other: Name { other == name or has_same_order(old self, self, other) }
  claim if succeeds { not @booklets.has(name) and is_sorted_out(old self, self) }

  canceled = copy @booklets.get(name) else fail Refusal.no_such_booklet(name)
  @booklets.retain((other, _) => other != name)
  @list_piles(name, canceled.design, [], canceled.piles, :canceled, now)
}

// Forgets a complete booklet, whose sheets have been taken away.
pub fn Spool.collect(edit self, name: Name) {
  claim succeeds == (old self).is_complete(name)
  claim if succeeds { not @booklets.has(name) }
  claim every other: Name {
    (succeeds and other == name) or has_same_order(old self, self, other)
  }

  claim every other: Name, sheet: Sheet {
    (succeeds and other == name) or @counted(other, sheet) == (old self).counted(other, sheet)
  }

  if not @booklets.has(name) { fail Refusal.no_such_booklet(name) }
  if not @is_complete(name) { fail Refusal.not_complete(name) }
  @booklets.retain((other, _) => other != name)
}

// Stops counting some copies of the sheet that has this page, which were damaged after the printer
// confirmed them.
pub fn Spool.spoil(edit self, name: Name, page: Int, count: Size) {
  claim succeeds
    == ((old self).sheet_with_page(name, page) is some(sheet)
      and count <= (old self).counted(name, sheet))
  claim every other: Name, sheet: Sheet {
    is_spoiled = succeeds and other == name and (old self).sheet_with_page(name, page) == sheet
    @counted(other, sheet) == (old self).counted(other, sheet) - if is_spoiled { count } else { 0 }
  }

  edit wanted = @booklets.get(name) else fail Refusal.no_such_booklet(name)
  page_count = wanted.design.pages.size
  if not (1 <= page <= page_count) { fail Refusal.no_such_page(page, page_count) }
  sheet = wanted.design.sheet(layout.position_of(page_count, page))
  if count > wanted.counted(sheet) { fail Refusal.too_few_printed(wanted.counted(sheet)) }
  wanted.uncount(sheet, count)
}

// A booklet isn't complete while a bad sheet could still be folded into it.
pub fn Spool.is_complete(self, name: Name) -> Bool {
  claim if result {
    @booklets.get(name) is some(order) and every position in 0..order.design.sheet_count() {
      @counted(name, order.design.sheet(position)) >= order.copies
    }
  }

  claim result
    == (@booklets.get(name) is some(order)
      and order.proof_number is none
      and order.is_printed()
      and @feeding?.name != name
      and every discard in @discards { discard.placed.name != name })

  wanted = @booklets.get(name) else return false
  not wanted.is_draft() and wanted.is_printed() and not @may_have_bad_sheets(name)
}

// Returns the pages whose files are still needed.
pub fn Spool.pages_in_use(self) -> Set<Digest> {
  claim every _, wanted in @booklets {
    every page in wanted.design.pages { result.has(page) }
  }

  claim if @feeding is some(fed) {
    every page in fed.sheet.pages { result.has(page) }
  }

  var pages = Set<Digest>()
  for _, wanted in @booklets { pages.extend(wanted.design.pages) }
  if @feeding is some(fed) { pages.extend(fed.sheet.pages) }
  pages
}
