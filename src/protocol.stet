// What's said on the socket. A client sends one request as a line of JSON, and gets one reply in
// the same way.
import json { Json }
import ./booklet { Copies }
import ./labels { Name, TypedPaper }

// The most that one request's page files may add up to. They're a third larger as base64.
pub const max_page_bytes = 128 << 20
pub const max_request_bytes = 192 << 20

// A page file's contents. The client reads it, so the daemon needs no access to staff's folders.
pub type PageFile = List<u8>

pub type Request =
  | status
  | load(TypedPaper)
  | show(Name)
  | submit(Submission)
  | correct(Correction)
  | approve(Approval)
  | rename(Renaming)
  | cancel(Name)
  | collect(Name)
  | pause
  | resume
  | spoiled(Spoilage)
  | discarded(List<Int>)

pub Request is Json

pub data Submission {
  name: Name,
  service: Moment,
  copies: Copies,
  cover_paper: TypedPaper,
  inside_paper: TypedPaper,
  pages: List<PageFile>,
  draft: Bool? = none,
}

// Whatever is left out stays as it was.
pub data Correction {
  name: Name,
  service: Moment? = none,
  copies: Copies? = none,
  cover_paper: TypedPaper? = none,
  inside_paper: TypedPaper? = none,
  // If there are any, they replace all of the pages.
  pages: List<PageFile> = [],
  // Each of these then replaces the page with that number.
  single_pages: List<(Int, PageFile)> = [],
  // True makes the booklet a draft. False leaves it as it was, so it approves nothing.
  draft: Bool? = none,
}

// `number` is that of the proof that the family read.
pub data Approval { name: Name, number: Int }

pub data Renaming { name: Name, new_name: Name }

// `page` is any page on the sheet.
pub data Spoilage { name: Name, page: Int, count: Copies }

pub fn Request.each_page_file<E>(self, visit: fn([u8]) fails E) {
  match self {
    :submit(submission) => for file in submission.pages { visit(file) }
    :correct(correction) => {
      for file in correction.pages { visit(file) }
      for (_, file) in correction.single_pages { visit(file) }
    }
    :status
      | :show(_)
      | :approve(_)
      | :rename(_)
      | :cancel(_)
      | :collect(_)
      | :load(_)
      | :pause
      | :resume
      | :spoiled(_)
      | :discarded(_) => {}
  }
}

// Returns the booklet whose sheets the reply lists.
pub fn Request.subject(self) -> Name? {
  match self {
    :show(name) => name
    :correct(correction) => correction.name
    :spoiled(spoilage) => spoilage.name
    :status
      | :load(_)
      | :submit(_)
      | :approve(_)
      | :rename(_)
      | :cancel(_)
      | :collect(_)
      | :pause
      | :resume
      | :discarded(_) => none
  }
}

// Each case has text for a person to read. A request that's refused has changed nothing.
pub type Reply = done(Text) | refused(Text)

pub Reply is Json
