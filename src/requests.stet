// Carries out a request on the spool.
import ./labels
import ./layout { Design, Pages }
import ./protocol { Correction, PageFile, Request }
import ./spool { Refusal, Spool }

// If this fails, it may have made part of the change, so give it a copy of the state.
pub fn apply(edit state: Spool, request: Request, now: Moment) {
  match request {
    :status => {}
    :show(name) => if not state.booklets.has(name) { fail Refusal.no_such_booklet(name) }
    :correct(correction) => correct(edit state, correction, now)
    :cancel(name) => state.cancel(name, now)
    :collect(name) => state.collect(name)
    :pause => state.pause()
    :resume => state.resume()
    :spoiled(spoilage) => state.spoil(spoilage.name, spoilage.page, spoilage.count)
    :discarded(numbers) => for number in numbers { state.mark_discarded(number) }
    :load(paper) => state.load(labels.standard_paper(paper))
    :submit(submission) => {
      check_service(submission.service, now)
      design = Design {
        cover_paper: labels.standard_paper(submission.cover_paper),
        inside_paper: labels.standard_paper(submission.inside_paper),
        pages: pages_of(submission.pages),
      }

      state.submit(submission.name, submission.service, submission.copies, design)
    }
  }
}

fn correct(edit state: Spool, correction: Correction, now: Moment) {
  was = copy state.booklets.get(correction.name) else fail Refusal.no_such_booklet(correction.name)
  if correction.service is some(service) { check_service(service, now) }

  var pages: List<layout.Digest> = if correction.pages.is_empty() {
    was.design.pages
  } else {
    pages_of(correction.pages)
  }

  for (page, file) in correction.single_pages {
    if not (1 <= page <= pages.size) { fail Refusal.no_such_page(page, pages.size) }
    pages[page - 1] = layout.digest(file)
  }

  design = Design {
    cover_paper: labels.standard_paper(correction.cover_paper else was.design.cover_paper),
    inside_paper: labels.standard_paper(correction.inside_paper else was.design.inside_paper),
    pages,
  }

  service = correction.service else was.service
  state.correct(correction.name, service, correction.copies else was.copies, design, now)
}

// A mistyped date in the past would put a booklet ahead of all the others.
fn check_service(service: Moment, now: Moment) {
  if service <= now { fail Refusal.service_passed }
}

fn pages_of(files: [PageFile]) -> Pages {
  Pages.of(files.map(file => layout.digest(file))) else fail Refusal.page_count(files.size)
}
