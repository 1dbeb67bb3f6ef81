// What staff have ordered, from submitting a booklet until it's collected or canceled.
part of spool

pub spec fn Spool.proof_of(self, name: Name) -> Int? { (try @booklets.get(name)).proof_number }

spec fn has_new_proof(before: Spool, after: Spool, name: Name) -> Bool {
  after.last_proof is some(number)
    and number == (before.last_proof else 0) + 1
    and after.proof_of(name) == number
}

fn take_proof_number(edit last_proof: Int?) -> Int {
  number = (last_proof else 0) + 1
  last_proof = number
  number
}

pub fn Spool.submit(
  edit self,
  name: Name,
  service: Moment,
  copies: Copies,
  design: Design,
  as_draft: Bool = false,
) {
  claim succeeds == (not (old @booklets).has(name) and (old @booklets).size < max_booklets)
  claim if succeeds {
    @booklets.get(name) is some(added)
      and added.service == service
      and added.copies == copies
      and added.design == design
      and if as_draft { has_new_proof(old self, self, name) } else { added.proof_number is none }
  }

  claim every other: Name {
    (succeeds and other == name) or has_same_order(old self, self, other)
  }

  // The list reads as it did.
  claim @discards.size == (old @discards).size and every at, was in old @discards {
    placed = @discards[at].placed
    @discards[at].is_same_entry(was)
      and placed.name == was.placed.name
      and placed.is_stray == (was.placed.is_stray or (succeeds and placed.name == name))
  }

  if @booklets.has(name) { fail Refusal.name_taken(name) }
  if @booklets.size >= max_booklets { fail Refusal.too_many_booklets }
  var wanted = Booklet.new(service, copies, design)
  if as_draft { wanted.proof_number = take_proof_number(edit @last_proof) }
  @booklets[name] = wanted
  mark_strays(edit @discards, name)
}

pub fn Spool.correct(
  edit self,
  name: Name,
  service: Moment,
  copies: Copies,
  design: Design,
  as_draft: Bool,
  now: Moment,
) {
  claim succeeds == (old @booklets).has(name)
  claim if succeeds {
    @booklets.get(name) is some(changed)
      and changed.service == service
      and changed.copies == copies
      and changed.design == design
  }

  claim every other: Name { other == name or has_same_order(old self, self, other) }

  // A proof's number stands for one list of sheets, and a correction approves nothing.
  claim if succeeds {
    was_draft = (old self).proof_of(name) is not none
    if (as_draft and not was_draft) or (was_draft and @sheets(name) != (old self).sheets(name)) {
      has_new_proof(old self, self, name)
    } else {
      @proof_of(name) == (old self).proof_of(name) and @last_proof == old @last_proof
    }
  }

  claim if fails { identical(self, old self) }
  claim if succeeds { is_sorted_out(old self, self) }
  claim if succeeds {
    @is_feed_displaced
      == (old @is_feed_displaced
        or (@feeding is some(fed)
          and fed.name == name
          and (@sheets(name).get(fed.position) != fed.sheet
            or @places(name, fed.sheet) < (old self).places(name, fed.sheet))))
  }

  edit wanted = @booklets.get(name) else fail Refusal.no_such_booklet(name)
  earlier = copy wanted.design
  needs_new_proof = if wanted.is_draft() { design.sheets() != earlier.sheets() } else { as_draft }
  if needs_new_proof { wanted.proof_number = take_proof_number(edit @last_proof) }

  wanted.service = service
  wanted.copies = copies
  outdated = wanted.revise(design)
  @list_piles(name, earlier, design.sheets(), outdated, :outdated, now)

  // Even if its own place is left, the copies of an identical sheet that lost one may now fill it.
  if @feeding is some(fed) and fed.name == name {
    if design.sheets().get(fed.position) != fed.sheet
        or design.places(fed.sheet) < earlier.places(fed.sheet) {
      @is_feed_displaced = true
    }
  }
}

// One whole copy of the draft's present sheets is counted, and no bad sheet could be among them.
pub spec fn Spool.has_ready_proof(self, name: Name) -> Bool {
  @booklets.get(name) is some(wanted)
    and wanted.proof_number is not none
    and wanted.spec_has_sheets_for(1)
    and @feeding?.name != name
    and every discard in @discards { discard.placed.name != name }
}

pub fn Spool.approve(edit self, name: Name, number: Int) {
  claim succeeds == ((old self).has_ready_proof(name) and (old self).proof_of(name) == number)
  claim if succeeds {
    (was, approved) = ((old @booklets)[name], @booklets[name])
    approved.proof_number is none
      and approved.service == was.service
      and approved.copies == was.copies
      and approved.design == was.design
  }

  claim every other: Name {
    (succeeds and other == name) or has_same_order(old self, self, other)
  }

  // The copy that the family keeps is no longer counted.
  claim every other: Name, sheet: Sheet {
    kept = if succeeds and other == name { @places(name, sheet) } else { 0 }
    @counted(other, sheet) == (old self).counted(other, sheet) - kept
  }

  may_be_bad = @has_sheets_printing_or_listed(name)
  edit wanted = @booklets.get(name) else fail Refusal.no_such_booklet(name)
  current = wanted.proof_number else fail Refusal.not_a_draft(name)
  if number != current { fail Refusal.other_proof(name, current) }
  if not wanted.is_proof_printed() { fail Refusal.proof_not_printed(number) }
  if may_be_bad { fail Refusal.proof_may_be_bad(number) }
  wanted.approve()
}

// Pages 1 and 2 and the last two are on the cover, the next two from each end on the sheet inside
// it, and so on.
spec fn Spool.sheet_with_page(self, name: Name, page: Int) -> Sheet? {
  design = (try @booklets.get(name)).design
  if page < 1 or page > design.pages.size { return none }
  leaf = (page - 1) / 2
  design.sheet(if leaf < design.sheet_count() { leaf } else { 2 * design.sheet_count() - 1 - leaf })
}

// Stops counting some copies of the sheet that has this page, which were damaged after the printer
// confirmed them.
pub fn Spool.spoil(edit self, name: Name, page: Int, count: Size) {
  claim succeeds
    == ((old self).sheet_with_page(name, page) is some(sheet)
      and count <= (old self).counted(name, sheet))
  claim every other: Name, sheet: Sheet {
    is_spoiled = succeeds and other == name and (old self).sheet_with_page(name, page) == sheet
    @counted(other, sheet) == (old self).counted(other, sheet) - if is_spoiled { count } else { 0 }
  }

  edit wanted = @booklets.get(name) else fail Refusal.no_such_booklet(name)
  page_count = wanted.design.pages.size
  if not (1 <= page <= page_count) { fail Refusal.no_such_page(page, page_count) }
  sheet = wanted.design.sheet(layout.position_of(page_count, page))
  if count > wanted.counted(sheet) { fail Refusal.too_few_printed(wanted.counted(sheet)) }
  wanted.uncount(sheet, count)
}

// A booklet isn't complete while a bad sheet could still be folded into it.
pub fn Spool.is_complete(self, name: Name) -> Bool {
  claim result
    == (@booklets.get(name) is some(order)
      and order.proof_number is none
      and order.is_printed()
      and @feeding?.name != name
      and every discard in @discards { discard.placed.name != name })

  wanted = @booklets.get(name) else return false
  not wanted.is_draft() and wanted.is_printed() and not @has_sheets_printing_or_listed(name)
}

// Forgets a complete booklet, whose sheets have been taken away.
pub fn Spool.collect(edit self, name: Name) {
  claim succeeds == (old self).is_complete(name)
  claim if succeeds { not @booklets.has(name) }
  claim every other: Name {
    (succeeds and other == name) or has_same_order(old self, self, other)
  }

  claim every other: Name, sheet: Sheet {
    (succeeds and other == name) or @counted(other, sheet) == (old self).counted(other, sheet)
  }

  if not @booklets.has(name) { fail Refusal.no_such_booklet(name) }
  if not @is_complete(name) { fail Refusal.not_complete(name) }
  @booklets.retain((other, _) => other != name)
}

// Forgets a booklet, and lists all of its sheets to be thrown away.
pub fn Spool.cancel(edit self, name: Name, now: Moment) {
  claim succeeds == (old @booklets).has(name)
  claim every other: Name { other == name or has_same_order(old self, self, other) }
  claim if succeeds { not @booklets.has(name) and is_sorted_out(old self, self) }

  canceled = copy @booklets.get(name) else fail Refusal.no_such_booklet(name)
  @booklets.retain((other, _) => other != name)
  @list_piles(name, canceled.design, [], canceled.piles, :canceled, now)
}
