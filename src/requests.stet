// Carries out a request on the spool.
import ./labels
import ./layout { Design, Pages }
import ./protocol { Correction, PageFile, Request, Submission }
import ./spool { Refusal, Spool }

// If this fails, it may have made part of the change, so give it a copy of the state.
pub fn apply(edit state: Spool, request: Request, now: Moment) {
  // What's wanted is just what staff sent.
  claim if succeeds and request is :submit(sent) { is_submitted(state, sent) }
  claim if succeeds and request is :correct(sent) { is_corrected(old state, state, sent) }

  // Only the number of its ready proof releases a draft's run.
  claim every name: labels.Name {
    if (old state).proof_of(name) is some(number)
        and state.booklets.has(name)
        and state.proof_of(name) is none {
      request is :approve(sent)
        and sent.name == name
        and sent.number == number
        and (old state).has_ready_proof(name)
    }
  }

  claim if succeeds and request is :approve(sent) {
    Spool.approve(name: sent.name, number: sent.number) returned _
  }

  claim if request is :rename(sent) {
    succeeds == ((old state).booklets.has(sent.name) and (old state).is_unused(sent.new_name))
      and (fails or spool.is_renamed(old state, state, sent.name, sent.new_name))
  }

  // A failed export is never approved.
  claim if succeeds and request is :submit(sent) { has_no_empty_page(sent.pages, []) }
  claim if succeeds and request is :correct(sent) {
    has_no_empty_page(sent.pages, sent.single_pages)
  }

  claim if request is :load(paper) {
    state.paper == labels.standard_paper(paper)
  } else {
    state.paper == old state.paper and state.is_changing_paper == old state.is_changing_paper
  }

  claim if request is not :resume and old state.hold is not none { state.hold is not none }
  claim every at, discard in old state.discards {
    match request {
      :discarded(numbers) => state.discards.has(discard) or numbers.has(discard.number)
      :rename(_) => state.discards[at].is_same_entry(discard)
      :submit(_) => state.discards[at].is_same_entry(discard)
        and state.discards[at].placed.name == discard.placed.name
      else => state.discards.has(discard)
    }
  }

  claim if succeeds and request is :discarded(numbers) {
    state.discards.size == (old state.discards).size - numbers.size
  }

  claim if succeeds and request is :spoiled(sent) {
    Spool.spoil(name: sent.name, page: sent.page, count: sent.count) returned _
  }

  // A booklet's sheets are only forgotten if it was complete, or they're listed to be thrown away.
  claim if succeeds and request is :collect(name) {
    (old state).is_complete(name) and not state.booklets.has(name)
  }

  claim if succeeds and request is :cancel(canceled) { Spool.cancel(name: canceled) returned _ }
  claim if request is :pause { succeeds and not state.can_feed() }

  claim if request is not :submit(_)
      | :correct(_)
      | :approve(_)
      | :rename(_)
      | :cancel(_)
      | :collect(_)
      | :spoiled(_) {
    identical(state.booklets, old state.booklets)
  }

  match request {
    :status => {}
    :show(name) => if not state.booklets.has(name) { fail Refusal.no_such_booklet(name) }
    :submit(submission) => submit(edit state, submission, now)
    :correct(correction) => correct(edit state, correction, now)
    :approve(approval) => state.approve(approval.name, approval.number)
    :rename(renaming) => state.rename(renaming.name, renaming.new_name)
    :cancel(name) => state.cancel(name, now)
    :collect(name) => state.collect(name)
    :pause => state.pause()
    :resume => state.resume()
    :spoiled(spoilage) => state.spoil(spoilage.name, spoilage.page, spoilage.count)
    :discarded(numbers) => for number in numbers { state.mark_discarded(number) }
    :load(paper) => state.load(labels.standard_paper(paper))
  }
}

spec fn is_submitted(state: Spool, sent: Submission) -> Bool {
  state.booklets.get(sent.name) is some(added)
    and added.service == sent.service
    and added.copies == sent.copies
    and (added.proof_number is not none) == (sent.draft == true)
    and added.design.cover_paper == labels.standard_paper(sent.cover_paper)
    and added.design.inside_paper == labels.standard_paper(sent.inside_paper)
    and added.design.pages == sent.pages.map(file => layout.digest(file))
}

fn submit(edit state: Spool, submission: Submission, now: Moment) {
  claim if succeeds { is_submitted(state, submission) }
  claim if succeeds { has_no_empty_page(submission.pages, []) }

  refuse_past_service(submission.service, now)
  design = Design {
    cover_paper: labels.standard_paper(submission.cover_paper),
    inside_paper: labels.standard_paper(submission.inside_paper),
    pages: pages_of(submission.pages),
  }

  refuse_empty_pages(submission.pages, [])
  as_draft = submission.draft == true
  state.submit(submission.name, submission.service, submission.copies, design, as_draft)
}

// Each thing that the correction gives has been changed, and the rest of the booklet is as it was.
spec fn is_corrected(before: Spool, after: Spool, sent: Correction) -> Bool {
  was = before.booklets.get(sent.name) else return false
  changed = after.booklets.get(sent.name) else return false
  changed.service == (sent.service else was.service)
    and changed.copies == (sent.copies else was.copies)
    and (changed.proof_number is not none) == (sent.draft == true or was.proof_number is not none)
    and changed.design.cover_paper
      == labels.standard_paper(sent.cover_paper else was.design.cover_paper)
    and changed.design.inside_paper
      == labels.standard_paper(sent.inside_paper else was.design.inside_paper)
    and changed.design.pages.size
      == (if sent.pages.is_empty() { was.design.pages.size } else { sent.pages.size })
    and (every (page, _) in sent.single_pages { 1 <= page <= changed.design.pages.size })
    and every at, page in changed.design.pages {
      page == corrected_page(was.design.pages, sent, sent.single_pages.size, at)
    }
}

// The page at index `at`, once the first `count` single pages are in. If two are for the same page,
// the later one wins.
spec fn corrected_page(
  pages: [layout.Digest],
  sent: Correction,
  count: Int,
  at: Int,
) -> layout.Digest? {
  if count <= 0 or count > sent.single_pages.size {
    return if sent.pages.is_empty() { pages.get(at) } else { layout.digest(try sent.pages.get(at)) }
  }

  (page, file) = sent.single_pages[count - 1]
  if page == at + 1 { layout.digest(file) } else { corrected_page(pages, sent, count - 1, at) }
}

fn correct(edit state: Spool, correction: Correction, now: Moment) {
  claim if succeeds { is_corrected(old state, state, correction) }
  claim if succeeds { has_no_empty_page(correction.pages, correction.single_pages) }

  was = copy state.booklets.get(correction.name) else fail Refusal.no_such_booklet(correction.name)
  if correction.service is some(service) { refuse_past_service(service, now) }

  spec earlier = was.design.pages
  var pages: List<layout.Digest> = if correction.pages.is_empty() {
    was.design.pages
  } else {
    pages_of(correction.pages)
  }

  for done, (page, file) in correction.single_pages {
    invariant every at, digest in pages { digest == corrected_page(earlier, correction, done, at) }

    if not (1 <= page <= pages.size) { fail Refusal.no_such_page(page, pages.size) }
    pages[page - 1] = layout.digest(file)
  }

  refuse_empty_pages(correction.pages, correction.single_pages)
  design = Design {
    cover_paper: labels.standard_paper(correction.cover_paper else was.design.cover_paper),
    inside_paper: labels.standard_paper(correction.inside_paper else was.design.inside_paper),
    pages,
  }

  service = correction.service else was.service
  copies = correction.copies else was.copies
  state.correct(correction.name, service, copies, design, correction.draft == true, now)
}

// A mistyped date in the past would put a booklet ahead of all the others.
fn refuse_past_service(service: Moment, now: Moment) {
  if service <= now { fail Refusal.service_passed }
}

spec fn has_no_empty_page(pages: [PageFile], single_pages: [(Int, PageFile)]) -> Bool {
  (every file in pages { not file.is_empty() })
    and every (_, file) in single_pages { not file.is_empty() }
}

// An empty file is what a failed export leaves.
fn refuse_empty_pages(pages: [PageFile], single_pages: [(Int, PageFile)]) {
  claim succeeds == has_no_empty_page(pages, single_pages)

  var empty = List<Int>()
  if pages.find_where(file => file.is_empty()) is some(at) { empty.push(at + 1) }
  for (page, file) in single_pages {
    if file.is_empty() { empty.push(page) }
  }

  if empty.min() is some(page) { fail Refusal.empty_page(page) }
}

fn pages_of(files: [PageFile]) -> Pages {
  Pages.of(files.map(file => layout.digest(file))) else fail Refusal.page_count(files.size)
}
