// Words the daemon's answers for staff.
import unicode
import zone
import ./layout
import ./spool { Refusal, Spool }

pub fn status(state: Spool, local: zone.Zone) -> Text {
  "Paper: {state.paper else "not known"}\n" + booklet_table(state, local)
}

fn booklet_table(state: Spool, local: zone.Zone) -> Text {
  if state.booklets.is_empty() { return "" }
  var rows: List<List<Text>> = [["Booklet", "Service", "Copies", "Sheets"]]
  for name in state.by_service_time() {
    listed = state.booklets[name]
    needed = listed.sheets_needed()
    rows.push([
      name,
      local.format("%Y-%m-%d %H:%M", listed.service),
      "{listed.copies}",
      "{needed - listed.sheets_missing()}/{needed}",
    ])
  }

  "\n" + unicode.format_table(rows, [])
}

pub fn refusal(reason: Refusal) -> Text {
  match reason {
    :name_taken(name) => "there's already a booklet named {name}"
    :too_many_booklets => "the spool already has {spool.max_booklets} booklets"
    :service_passed => "that service time has passed"
    :page_count(count) => "a folded booklet needs a multiple of 4 pages, from 4 to "
      + "{layout.max_pages}, and this has {count}"
  }
}
