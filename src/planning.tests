// Prints real spools a sheet at a time, and times them against a plain model that saves no changes.
import ./layout { Design }

const last_service = 60

type FewPapers = ivory | white | cream
type Few = Int where 1 <= it <= 3
type Minutes = Int where 0 <= it <= last_service

// A booklet as far as its timing goes. A blank one's sheets are all alike, but for their paper.
data Booking {
  service: Minutes,
  copies: Few,
  sheets: Few,
  cover: FewPapers,
  inside: FewPapers,
  is_blank: Bool,
  is_draft: Bool = false,
}

type Bookings = List<Booking> where it.size <= 5

type Margin = Int where 0 <= it <= 15

data Pace { sheet: Few, paper_change: Few, folding: Few, margin: Margin }

fn at_minute(minute: Int) -> Moment { Moment.epoch() + 1m * minute }

fn Booking.sheets_to_print(self) -> Int {
  @sheets * if @is_draft { 1 } else { @copies }
}

fn Booking.design(self) -> Design {
  pages = List.filled_by(4 * @sheets, page => layout.digest(if @is_blank { "" } else { "{page}" }))
  Design { cover_paper: @cover.name, inside_paper: @inside.name, pages }
}

// Each booklet is named by its position.
fn spool_of(bookings: [Booking], loaded: FewPapers?) -> Spool {
  var state = Spool.new()
  if loaded is some(paper) { state.load(paper.name) }
  for at, booking in bookings {
    state.submit(
      "{at}",
      at_minute(booking.service),
      booking.copies,
      booking.design(),
      booking.is_draft,
    )
  }

  state
}

// Returns the bookings' positions by service time, and then as they came.
fn by_service(bookings: [Booking]) -> List<Size> {
  var positions = List<Size>()
  for minute in 0..=last_service {
    for at, booking in bookings {
      if booking.service == minute { positions.push(at) }
    }
  }

  positions
}

// Returns when each booklet is ready if they're printed whole, in the order of these `positions`.
fn ready_in_order(
  bookings: [Booking],
  positions: [Size],
  first_loaded: FewPapers?,
  pace: Pace,
) -> Map<Text, Moment> {
  var ready = Map<Text, Moment>(), minute = 0, loaded = first_loaded
  for at in positions {
    booking = bookings[at]
    var papers: List<FewPapers> = [booking.cover]
    if booking.sheets > 1 {
      papers.insert(if loaded == booking.inside { 0 } else { 1 }, booking.inside)
    }

    for paper in papers {
      if loaded != paper { minute += pace.paper_change }
      loaded = paper
    }

    minute += booking.sheets_to_print() * pace.sheet
    ready["{at}"] = at_minute(minute)
  }

  ready
}

fn Pace.timing(self) -> Timing {
  Timing {
    sheet: 1m * @sheet,
    paper_change: 1m * @paper_change,
    folding: 1m * @folding,
    margin: 1m * @margin,
  }
}

fn Outlook.of(self, name: Str) -> Estimate {
  @estimates.first_where(estimate => estimate.name == name) else panic("it has no estimate")
}

// Prints the spool as it plans to, and checks its estimates against the times that come of that.
fn check_estimates(bookings: [Booking], loaded: FewPapers?, pace: Pace) {
  timing = pace.timing()
  var state = spool_of(bookings, loaded), now = at_minute(0)
  outlook = Plan.new(state, timing, now).outlook()
  var ready = Map<Text, Moment>(), papers = List<Paper>(), sheet_count = 0
  loop {
    match Plan.new(state, timing, now).next() {
      :idle => break
      :load(_, paper) => {
        now += timing.paper_change
        state.load(paper)
        papers.push(paper)
      }
      :print(name, position) => {
        var missing = state.booklets[name].to_print()
        _ = state.feed(name, position)
        now += timing.sheet
        state.settle(:confirmed, now)
        missing[position] -= 1
        expect state.booklets[name].to_print() == missing
        ready[name] = now
        sheet_count += 1
      }
    }
  }

  expect sheet_count == bookings.sum(booking => booking.sheets_to_print())
  expect papers == outlook.papers

  in_order = ready_in_order(bookings, by_service(bookings), loaded, pace)
  expect outlook.estimates.map(estimate => "{estimate.name}") == in_order.keys()
  for at, booking in bookings {
    (name, due) = ("{at}", at_minute(booking.service - pace.folding))
    expect state.booklets[name].is_proof_printed()
    expect state.booklets[name].is_printed() != booking.is_draft
    expect state.is_complete(name) != booking.is_draft
    expect ready[name] <= max(due - timing.margin, in_order[name])
    estimate = outlook.of(name)
    expect estimate.ready == ready[name] and estimate.is_late == (ready[name] > due)
  }
}

test "a spool that's printed as planned meets its estimates, and no booklet is harmed" (
  bookings: Bookings,
  loaded: FewPapers?,
  pace: Pace,
) {
  check_estimates(bookings, loaded, pace)
}

test "the estimates are met even if a cover is just like an inside sheet" {
  card = Booking {
    service: 11,
    copies: 1,
    sheets: 1,
    cover: :cream,
    inside: :ivory,
    is_blank: false,
  }

  blank = Booking { ..card, copies: 3, sheets: 3, cover: :ivory, is_blank: true }
  check_estimates([card, blank, Booking { ..card, service: 0, cover: :ivory }], none, Pace {
    sheet: 1,
    paper_change: 1,
    folding: 1,
    margin: 0,
  })
}

test "a booklet that's ready just when it's due isn't late" {
  booking = Booking {
    service: 10,
    copies: 2,
    sheets: 3,
    cover: :ivory,
    inside: :white,
    is_blank: false,
  }

  timing = Timing { sheet: 1m, paper_change: 3m, folding: 1m, margin: 10m }
  state = spool_of([booking], :white)
  expect not Plan.new(state, timing, at_minute(0)).outlook().estimates[0].is_late
  expect Plan.new(state, timing, at_minute(0) + 1ms).outlook().estimates[0].is_late
}

test "a proof goes ahead of a booklet just if that keeps its margin" (
  rival: Booking,
  draft: Booking,
  loaded: FewPapers?,
  pace: Pace,
) {
  bookings = [Booking { ..rival, is_draft: false }, Booking { ..draft, is_draft: true }]
  in_order = ready_in_order(bookings, by_service(bookings), loaded, pace)
  moved = ready_in_order(bookings, [1, 0], loaded, pace)
  fits = moved["0"] <= max(at_minute(rival.service - pace.folding - pace.margin), in_order["0"])

  state = spool_of(bookings, loaded)
  outlook = Plan.new(state, pace.timing(), at_minute(0)).outlook()
  expect (outlook.of("1").ready == moved["1"]) == fits
}

// The last minute from which this draft's run, and then each later draft's, all keep their margins.
fn last_minute_to_approve(bookings: [Booking], draft: Size, pace: Pace) -> Int {
  positions = by_service(bookings)
  var minutes = 0, last = Int.max_value()
  for at in positions[positions.find(draft) else panic("it's one of them")..] {
    booking = bookings[at]
    if not booking.is_draft { continue }
    minutes += 2 * pace.paper_change + booking.copies * booking.sheets * pace.sheet
    last = min(last, booking.service - pace.folding - pace.margin - minutes)
  }

  last
}

test "a booklet is at risk if it can't be approved in time, or the runs would make it late" (
  bookings: Bookings,
  loaded: FewPapers?,
  pace: Pace,
) {
  state = spool_of(bookings, loaded)
  var approved = spool_of([], loaded)
  for at, booking in bookings {
    copies = booking.copies + if booking.is_draft { 1 } else { 0 }
    approved.submit("{at}", at_minute(booking.service), copies, booking.design())
  }

  outlook = Plan.new(state, pace.timing(), at_minute(0)).outlook()
  if_approved = Plan.new(approved, pace.timing(), at_minute(0)).outlook()
  for at, booking in bookings {
    (estimate, would_be_late) = (outlook.of("{at}"), if_approved.of("{at}").is_late)
    if booking.is_draft {
      minute = last_minute_to_approve(bookings, at, pace)
      expect estimate.approve_by == at_minute(minute)
      proof_ready = estimate.ready else panic("it's within a day")
      expect estimate.is_at_risk == (would_be_late or minute < 0 or proof_ready > at_minute(minute))
    } else {
      expect estimate.approve_by is none and estimate.is_at_risk == would_be_late
    }
  }
}

test "a proof that's ready just at its time to approve by isn't at risk" {
  booking = Booking {
    service: 18,
    copies: 1,
    sheets: 1,
    cover: :white,
    inside: :white,
    is_blank: false,
    is_draft: true,
  }

  timing = Timing { sheet: 1m, paper_change: 3m, folding: 0s, margin: 10m }
  state = spool_of([booking], :white)
  expect not Plan.new(state, timing, at_minute(0)).outlook().estimates[0].is_at_risk
  expect Plan.new(state, timing, at_minute(0) + 1ms).outlook().estimates[0].is_at_risk
}
