// Words the daemon's answers for staff.
import unicode
import zone
import ./layout
import ./planning { Estimate, Next, Plan }
import ./spool { Refusal, Spool }

const time_pattern = "%Y-%m-%d %H:%M"

pub fn status(state: Spool, plan: Plan, local: zone.Zone) -> Text {
  outlook = plan.outlook()
  var text = "Printer: {activity(plan.next())}\nPaper: {state.paper else "not known"}\n"
  if not outlook.papers.is_empty() { text += "Papers to load: {outlook.papers.join(", then ")}\n" }
  text + booklet_table(state, outlook.estimates, local)
}

fn activity(next: Next) -> Text {
  match next {
    :idle => "idle"
    :print(name, position) => "ready to print sheet {position + 1} of {name}"
    :load(name, paper) => "waiting for you to load {paper}, for {name}"
  }
}

fn booklet_table(state: Spool, estimates: [Estimate], local: zone.Zone) -> Text {
  if estimates.is_empty() { return "" }
  var rows: List<List<Text>> = [["Booklet", "Service", "Copies", "Sheets", "State"]]
  for estimate in estimates {
    listed = state.booklets[estimate.name]
    needed = listed.sheets_needed()
    rows.push([
      estimate.name,
      local.format(time_pattern, listed.service),
      "{listed.copies}",
      "{needed - listed.missing().sum()}/{needed}",
      progress(estimate, local),
    ])
  }

  "\n" + unicode.format_table(rows, [])
}

fn progress(estimate: Estimate, local: zone.Zone) -> Text {
  verdict = if estimate.is_late { "LATE" } else { "on time" }
  "{verdict}, expected {local.format(time_pattern, estimate.ready)}"
}

pub fn refusal(reason: Refusal) -> Text {
  match reason {
    :name_taken(name) => "there's already a booklet named {name}"
    :too_many_booklets => "the spool already has {spool.max_booklets} booklets"
    :service_passed => "that service time has passed"
    :page_count(count) => "a folded booklet needs a multiple of 4 pages, from 4 to "
      + "{layout.max_pages}, and this has {count}"
  }
}
