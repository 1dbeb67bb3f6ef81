// What's said on the socket. A client sends one request as a line of JSON, and gets one reply in
// the same way.
import json { Json }
import ./booklet { Copies }
import ./labels { Name, Paper }

// The most that one request's page files may add up to. They're a third larger as base64.
pub const max_page_bytes = 128 << 20
pub const max_request_bytes = 192 << 20

// A page file's contents. The client reads it, so the daemon needs no access to staff's folders.
pub type PageFile = List<u8>

pub type Request =
  | status
  | load(Paper)
  | submit(Submission)
  | pause
  | resume
  | spoiled(Spoilage)
  | discarded(List<Int>)

pub Request is Json

pub data Submission {
  name: Name,
  service: Moment,
  copies: Copies,
  cover_paper: Paper,
  inside_paper: Paper,
  pages: List<PageFile>,
}

// `page` is any page on the sheet.
pub data Spoilage { name: Name, page: Int, count: Copies }

pub fn Request.each_page_file<E>(self, visit: fn([u8]) fails E) {
  match self {
    :submit(submission) => for file in submission.pages { visit(file) }
    :status | :load(_) | :pause | :resume | :spoiled(_) | :discarded(_) => {}
  }
}

// Each case has text for a person to read. A request that's refused has changed nothing.
pub type Reply = done(Text) | refused(Text)

pub Reply is Json
