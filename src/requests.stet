// Carries out a request on the spool.
import ./labels
import ./protocol { Request }
import ./spool { Spool }

pub fn apply(edit state: Spool, request: Request) {
  match request {
    :status => {}
    :load(paper) => state.load(labels.standard_paper(paper))
  }
}
