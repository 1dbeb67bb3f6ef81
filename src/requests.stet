// Carries out a request on the spool.
import ./labels
import ./layout { Design, Pages }
import ./protocol { PageFile, Request }
import ./spool { Refusal, Spool }

// If this fails, it may have made part of the change, so give it a copy of the state.
pub fn apply(edit state: Spool, request: Request, now: Moment) {
  match request {
    :status => {}
    :pause => state.pause()
    :resume => state.resume()
    :spoiled(spoilage) => state.spoil(spoilage.name, spoilage.page, spoilage.count)
    :discarded(numbers) => for number in numbers { state.mark_discarded(number) }
    :load(paper) => state.load(labels.standard_paper(paper))
    :submit(submission) => {
      check_service(submission.service, now)
      design = Design {
        cover_paper: labels.standard_paper(submission.cover_paper),
        inside_paper: labels.standard_paper(submission.inside_paper),
        pages: pages_of(submission.pages),
      }

      state.submit(submission.name, submission.service, submission.copies, design)
    }
  }
}

// A mistyped date in the past would put a booklet ahead of all the others.
fn check_service(service: Moment, now: Moment) {
  if service <= now { fail Refusal.service_passed }
}

fn pages_of(files: [PageFile]) -> Pages {
  Pages.of(files.map(file => layout.digest(file))) else fail Refusal.page_count(files.size)
}
