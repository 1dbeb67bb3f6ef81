// Words the daemon's answers for staff.
import unicode
import zone
import ./booklet { Booklet }
import ./labels { Name }
import ./layout
import ./planning { Estimate, Plan }
import ./spool { Discard, PlacedSheet, Refusal, Spool }

const time_pattern = "%Y-%m-%d %H:%M"

// If there's a `subject`, that booklet's sheets are listed too.
pub fn status(state: Spool, plan: Plan, subject: Name?, local: zone.Zone) -> Text {
  outlook = plan.outlook()
  var text = "Printer: {activity(state, plan)}\nPaper: {state.paper else "not known"}\n"
  if not outlook.papers.is_empty() { text += "Papers to load: {outlook.papers.join(", then ")}\n" }
  text += booklet_table(state, outlook.estimates, local)
  if subject is some(name) { text += sheet_table(name, state.booklets[name]) }
  text + discard_list(state.discards, local)
}

pub fn activity(state: Spool, plan: Plan) -> Text {
  if state.feeding is some(fed) {
    then = if state.hold is none { "" } else { ", and then pausing" }
    return "printing sheet {fed.position + 1} of {fed.name}{then}"
  }

  match state.hold {
    some(:paused) => return "paused"
    some(:fault(problem)) => return "stopped until you resume, because {problem}"
    some(:bad_page(page)) => return "stopped until you resume, because the spool's copy of page "
      + "{page.number} of {page.name} {page.problem}"
    none => {}
  }

  match plan.next() {
    :idle => "idle"
    :print(_, _) if state.is_changing_paper =>
      "waiting to hear which paper is loaded: say `load`, even if it hasn't changed"
    :print(name, position) => "ready to print sheet {position + 1} of {name}"
    :load(name, paper) => "waiting for you to load {paper}, for {name}"
  }
}

fn booklet_table(state: Spool, estimates: [Estimate], local: zone.Zone) -> Text {
  if estimates.is_empty() { return "" }
  var rows: List<List<Text>> = [["Booklet", "Service", "Copies", "Sheets", "State"]]
  for estimate in estimates {
    listed = state.booklets[estimate.name]
    needed = listed.sheets_needed()
    rows.push([
      estimate.name,
      local.format(time_pattern, listed.service),
      "{listed.copies}",
      "{needed - listed.missing().sum()}/{needed}",
      progress(state, estimate, local),
    ])
  }

  "\n" + unicode.format_table(rows, [])
}

fn progress(state: Spool, estimate: Estimate, local: zone.Zone) -> Text {
  claim (result == "complete") == state.is_complete(estimate.name)

  if state.is_complete(estimate.name) { return "complete" }
  listed = state.booklets[estimate.name]
  if listed.proof_number is some(number) {
    warning = if estimate.is_at_risk { "AT RISK, " } else { "" }
    time = estimate.approve_by.map(moment => local.format(time_pattern, moment))
      else "thousands of years ago"
    return "{warning}proof {number} {proof_progress(state, estimate, local)}, approve by {time}"
  }

  if listed.is_printed() { return "printed, but bad sheets may be among them" }

  verdict = if estimate.is_late {
    "LATE"
  } else if estimate.is_at_risk {
    "AT RISK"
  } else {
    "on time"
  }

  "{verdict}, {expected(estimate, local)}"
}

fn proof_progress(state: Spool, estimate: Estimate, local: zone.Zone) -> Text {
  require state.booklets[estimate.name].is_draft()
  claim (result == "ready") == state.has_ready_proof(estimate.name)

  if not state.booklets[estimate.name].is_proof_printed() { return expected(estimate, local) }
  if state.has_sheets_printing_or_listed(estimate.name) { "may have bad sheets" } else { "ready" }
}

fn expected(estimate: Estimate, local: zone.Zone) -> Text {
  ready = estimate.ready else return "not expected for thousands of years"
  "expected {local.format(time_pattern, ready)}"
}

fn sheet_table(name: Name, listed: Booklet) -> Text {
  var rows: List<List<Text>> = [["Sheet of {name}", "Pages", "Paper", "Good", "To print"]]
  for position, missing in listed.missing() {
    rows.push([
      "{position + 1}",
      page_list(listed.design.pages.size, position),
      listed.design.sheet(position).paper,
      "{listed.copies_with_proof() - missing}",
      "{missing}",
    ])
  }

  "\n" + unicode.format_table(rows, [])
}

fn discard_list(discards: [Discard], local: zone.Zone) -> Text {
  if discards.is_empty() { return "" }
  var text = "\nThrow away, and then say `discarded` with the number:\n"
  for discard in discards {
    sheet = describe_sheet(discard.placed)
    listed_at = local.format("%Y-%m-%d %H:%M:%S", discard.listed_at)
    copies = discard.count.with_noun("copy", "copies")
    what = match discard.reason {
      :canceled => "{copies} of {sheet} printed by {listed_at}, which was canceled"
      :outdated => "{copies} of {sheet} printed by {listed_at}, from before a correction"
      :unconfirmed =>
        "the copy of {sheet} that was the last one sent by {listed_at}, if any of it came out"
    }

    text += "  {discard.number}: {what}{which_pile(discard)}\n"
  }

  text
}

// The list goes by old places and `show` by present ones, so an entry could seem to mean good
// sheets.
fn which_pile(discard: Discard) -> Text {
  moved = discard.replaced_from else return ""
  ". That's the old sheet {discard.placed.position + 1}, not the old sheet {moved + 1} that took its place"
}

fn describe_sheet(placed: PlacedSheet) -> Text {
  pages = "pages {page_list(placed.page_count, placed.position)} of {placed.page_count}"
  "sheet {placed.position + 1} of {placed.name} ({pages}, on {placed.sheet.paper})"
}

fn page_list(page_count: Size, position: Size) -> Text {
  layout.page_numbers(page_count, position).sorted().map(page => "{page}").join(", ")
}

pub fn refusal(reason: Refusal) -> Text {
  match reason {
    :name_taken(name) => "there's already a booklet named {name}"
    :name_has_sheets(name) => "a canceled booklet's sheets are still listed or printing as {name}, "
      + "so throw those away and say `discarded` first"
    :no_such_booklet(name) => "there's no booklet named {name}"
    :no_such_page(page, page_count) => "there's no page {page} in a booklet of {page_count}"
    :empty_page(page) =>
      "page {page} is empty, and even a blank page needs a file with something in it"
    :too_few_printed(count) => "that's more than the {count} counted of that sheet"
    :no_such_discard(number) => "nothing to throw away has the number {number}"
    :not_yet_discarded(number) =>
      "first throw away the unconfirmed sheet, and say `discarded {number}`"
    :not_complete(name) => "{name} isn't complete"
    :not_a_draft(name) => "{name} is already approved"
    :other_proof(name, current) =>
      "that isn't the current proof of {name}, which is proof {current}"
    :proof_not_printed(number) => "proof {number} isn't ready, as some of it is still to be printed"
    :proof_may_be_bad(number) => "proof {number} isn't ready while any of the booklet's sheets is "
      + "printing, or listed to be thrown away"
    :too_many_booklets => "the spool already has {spool.max_booklets} booklets"
    :service_passed => "that service time has passed"
    :page_count(count) => "a folded booklet needs a multiple of 4 pages, from 4 to "
      + "{layout.max_pages}, and this has {count}"
  }
}
