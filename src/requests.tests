// Plays random days at the funeral home against a model of the real sheets in the tray.
import json
import zone
import ./planning { Plan, Timing }
import ./protocol { Approval, Renaming, Spoilage, Submission }
import ./report
import ./spool { Discard, Outcome, PlacedSheet }

// With so few of each, booklets often share papers, and sheets are often alike.
type Family = moore | young
type IvoryOrWhite = ivory | white
type Wording = a | b
type Few = Int where 1 <= it <= 3
type PageIndex = Int where 0 <= it < 12

// What staff send for a booklet, down to the wording of each page.
data Order {
  cover: IvoryOrWhite,
  inside: IvoryOrWhite,
  copies: Few,
  sheets: Few,
  wordings: [Wording; 12],
  as_draft: Bool = false,
}

type Event =
  | order(Family, Order)  // This is a correction if the booklet is there already.
  | reword(Family, PageIndex)
  | approve(Family)
  | rename(Family, Family)
  | cancel(Family)
  | collect(Family)
  | crumple(Family, PageIndex, copies: Few)
  | change_paper(IvoryOrWhite)
  | work(sheets: Few)
  | jam(comes_out: Bool)
  | fail_to_send
  | throw_away_one(from_end: Few)
  | tidy_up

// A sheet as a person would see it, with its pages in the order that they're read.
data RealSheet { name: Text, paper: Text, pages: List<Text> }

fn Order.files(self) -> List<PageFile> {
  @wordings[..4 * @sheets].map(wording => copy wording.name.bytes)
}

// Makes one copy, by taking the first two and the last two pages that are left for each sheet.
fn Order.one_copy(self, name: Str) -> List<RealSheet> {
  var left = @files().map(file => "{layout.digest(file)}"), sheets = List<RealSheet>()
  while not left.is_empty() {
    paper = if sheets.is_empty() { @cover.name } else { @inside.name }
    sheets.push(RealSheet { name, paper, pages: left[..2] + left[left.size - 2..] })
    left = copy left[2..left.size - 2]
  }

  sheets
}

fn Order.places(self, sheet: RealSheet) -> Int {
  @one_copy(sheet.name).count(other => other == sheet)
}

fn as_seen(placed: PlacedSheet) -> RealSheet {
  pages = [1, 2, 3, 0].map(side => "{placed.sheet.pages[side]}")
  RealSheet { name: placed.name, paper: placed.sheet.paper, pages }
}

data Home {
  state: Spool = Spool.new(),
  orders: Map<Text, Order> = Map(),
  // Each draft's proof number.
  drafts: Map<Text, Int> = Map(),
  proof_count: Int = 0,
  loaded: Text = "",
  tray: List<RealSheet> = [],
  // What the jam may have left, which would be the last thing out.
  mangled: List<RealSheet> = [],
  // The sheets that lowering the copies may have left spares of, and that haven't lost a place
  // since.
  may_be_spare: List<RealSheet> = [],
  may_have_canceled_sheets: Bool = false,
}

const service = Moment.epoch() + 100h

fn Home.ask(edit self, request: Request) { apply(edit @state, request, Moment.epoch()) }

fn Home.plan(self) -> Plan {
  Plan.new(
    @state,
    Timing { sheet: 10s, paper_change: 3m, folding: 30m, margin: 10m },
    Moment.epoch(),
  )
}

fn Home.next(self) -> planning.Next { @plan().next() }

fn Home.needed(self, sheet: RealSheet) -> Int {
  order = @orders.get(sheet.name) else return 0
  (order.copies + if @drafts.has(sheet.name) { 1 } else { 0 }) * order.places(sheet)
}

// How many would be in the tray if staff threw away all that they've been told to.
fn Home.kept(self, sheet: RealSheet) -> Int {
  listed = @state.discards.filter(discard => {
    discard.reason is not :unconfirmed and as_seen(discard.placed) == sheet
  })

  @tray.count(other => other == sheet) - listed.sum(discard => discard.count)
}

fn Home.throw_away(edit self, sheet: RealSheet) {
  _ = @tray.remove(@tray.find(sheet) else panic("that sheet isn't in the tray"))
}

fn Home.load(edit self, paper: Str) {
  @loaded = paper
  @ask(:load(paper))
}

// Starts the next sheet, loading its paper first if need be.
fn Home.feed(edit self) {
  if not @state.can_feed() { return }
  if @next() is :load(_, paper) { @load(paper) }
  :print(name, position) = @next() else return
  sheet = as_seen(@state.feed(name, position))
  expect sheet.paper == @loaded
  expect @kept(sheet) < @needed(sheet)  // No good sheet is printed again.
  if @drafts.has(name) { expect @kept(sheet) < @orders[name].places(sheet) }
}

fn Home.finish_sheet(edit self, outcome: Outcome, comes_out: Bool) {
  fed = copy @state.feeding else return
  sheet = RealSheet { ..as_seen(fed), paper: @loaded }
  had = @kept(sheet)
  @state.settle(outcome, Moment.epoch())
  if not comes_out { return }
  if @state.hold is not none { return @mangled.push(sheet) }
  @tray.push(sheet)
  if had < @needed(sheet) { expect @kept(sheet) == had + 1 }
}

fn Home.carry_out(edit self, discard: Discard) {
  if discard.reason is :unconfirmed {
    @mangled.clear()
  } else {
    for _ in 0..discard.count { @throw_away(as_seen(discard.placed)) }
  }

  @ask(:discarded([discard.number]))
}

fn Home.tidy_up(edit self) {
  for discard in copy @state.discards { @carry_out(discard) }
  if @state.feeding is none { @may_have_canceled_sheets = false }
  @ask(:resume)
}

fn Home.collect(edit self, name: Str) {
  if not @state.is_complete(name) {
    expect @ask(:collect(name)) fails
    return
  }

  @ask(:collect(name))
  _ = @orders.swap_remove(name)
  @tray.retain(sheet => sheet.name != name)
}

// The tray has a whole copy, and none of the booklet's sheets is printing or to be thrown away.
fn Home.has_clean_copy(self, name: Str) -> Bool {
  order = @orders.get(name) else return false
  order.one_copy(name).all(sheet => @kept(sheet) >= order.places(sheet))
    and @state.feeding?.name != name
    and @state.discards.all(discard => discard.placed.name != name)
}

// Tries every number, and gives the family their proof if one works.
fn Home.approve(edit self, name: Str) {
  for number in 0..=@proof_count + 1 {
    request = Request.approve(Approval { name, number })
    if @drafts.get(name) == number and @has_clean_copy(name) {
      @ask(request)
      _ = @drafts.swap_remove(name)
      for sheet in @orders[name].one_copy(name) { @throw_away(sheet) }
    } else {
      expect @ask(request) fails
    }
  }
}

// Notes an order that has just been sent. `before` is the home until then.
fn Home.note_order(edit self, name: Str, order: Order, before: Home) {
  becomes_draft = order.as_draft and not @drafts.has(name)
  changes_draft = @drafts.has(name) and @orders[name].one_copy(name) != order.one_copy(name)
  if becomes_draft or changes_draft {
    @proof_count += 1
    @drafts[name] = @proof_count
  }

  @orders[name] = order
  earlier = before.orders.get(name) else return
  for sheet in earlier.one_copy(name) {
    if order.places(sheet) < earlier.places(sheet) {
      @may_be_spare.retain(other => other != sheet)
      expect @kept(sheet) == min(before.kept(sheet), @needed(sheet))
    } else {
      if order.copies < earlier.copies { @may_be_spare.push_unique(sheet) }
      expect @kept(sheet) == before.kept(sheet)
    }
  }

  for discard in @state.discards[before.state.discards.size..] {
    @check_wording(discard, earlier.one_copy(name), order.one_copy(name))
  }
}

// Staff go by an entry's words, so those have to tell it from any good pile that's now in its
// place.
fn Home.check_wording(self, discard: Discard, earlier: [RealSheet], present: [RealSheet]) {
  place = discard.placed.position
  var ending = "from before a correction"
  if present.get(place) is some(moved) and @kept(moved) > 0 {
    old_place = earlier.find(moved) else panic("it was printed, so it had a place")
    ending += ". That's the old sheet {place + 1}, not the old sheet {old_place + 1} that took its place"
  }

  status = report.status(@state, @plan(), none, zone.Zone.new_utc())
  expect status.lines()
    .any(line => line.starts_with("  {discard.number}: ") and line.ends_with(ending))
}

fn Home.place_order(edit self, name: Str, order: Order) {
  (cover_paper, inside_paper, copies) = (order.cover.name, order.inside.name, order.copies)
  (pages, draft) = (order.files(), order.as_draft)
  before = copy self
  @ask(
    if @orders.has(name) {
      :correct(Correction { name, copies, cover_paper, inside_paper, pages, draft })
    } else {
      :submit(Submission { name, service, copies, cover_paper, inside_paper, pages, draft })
    }
  )

  @note_order(name, order, before)
}

fn Home.reword(edit self, name: Str, index: Size) {
  before = copy self
  var order = copy @orders.get(name) else return
  if index >= 4 * order.sheets { return }
  order.wordings[index] = if order.wordings[index] is :a { :b } else { :a }
  file = copy order.wordings[index].name.bytes
  @ask(:correct(Correction { name, single_pages: [(index + 1, file)] }))
  @note_order(name, Order { ..order, as_draft: false }, before)
}

fn Home.crumple(edit self, name: Str, index: Size, copies: Few) {
  order = copy @orders.get(name) else return
  if index >= 4 * order.sheets { return }
  leaf = index / 2
  sheet = order.one_copy(name)[if leaf < order.sheets { leaf } else { 2 * order.sheets - 1 - leaf }]
  count = min(copies, @kept(sheet))
  if count == 0 { return }
  for _ in 0..count { @throw_away(sheet) }
  @ask(:spoiled(Spoilage { name, page: index + 1, count }))
}

fn Home.rename(edit self, name: Str, new_name: Str) {
  request = Request.rename(Renaming { name, new_name })
  if not @orders.has(name) or @orders.has(new_name) {
    expect @ask(request) fails
    return
  }

  // A canceled booklet's sheets would pass for this one's.
  if @state.feeding?.name == new_name or (@tray + @mangled).any(sheet => sheet.name == new_name) {
    expect @ask(request) fails
  }

  // This tray only tells sheets apart by name, so a canceled booklet's are cleared away first.
  // scenes/renames.tests has the cases where they aren't.
  if @may_have_canceled_sheets {
    @finish_sheet(:confirmed, true)
    @tidy_up()
  }

  var outlook = @plan().outlook()
  for edit estimate in outlook.estimates {
    if estimate.name == name { estimate.name = new_name }
  }

  @ask(request)
  expect @plan().outlook() == outlook

  if @orders.swap_remove(name) is some(order) { @orders[new_name] = order }
  if @drafts.swap_remove(name) is some(number) { @drafts[new_name] = number }
  relabel(edit @tray, name, new_name)
  relabel(edit @mangled, name, new_name)
  relabel(edit @may_be_spare, name, new_name)
}

fn relabel(edit sheets: List<RealSheet>, name: Str, new_name: Str) {
  for edit sheet in sheets {
    if sheet.name == name { sheet.name = new_name }
  }
}

fn Home.play(edit self, event: Event) {
  match event {
    :order(family, order) => @place_order(family.name, order)
    :reword(family, index) => @reword(family.name, index)
    :approve(family) => @approve(family.name)
    :rename(family, other) => @rename(family.name, other.name)
    :cancel(family) => if @orders.swap_remove(family.name) is not none {
      _ = @drafts.swap_remove(family.name)
      @ask(:cancel(family.name))
      @may_have_canceled_sheets = true
    }
    :collect(family) => @collect(family.name)
    :crumple(family, index, copies) => @crumple(family.name, index, copies)
    :change_paper(paper) => @load(paper.name)
    :work(sheets) => for _ in 0..sheets {
      @finish_sheet(:confirmed, true)
      @feed()
    }
    :jam(comes_out) => @finish_sheet(:unconfirmed("jam"), comes_out)
    :fail_to_send => @finish_sheet(:not_sent("no printer"), false)
    :throw_away_one(from_end) => if copy @state.discards.get(@state.discards.size - from_end)
        is some(discard) {
      @carry_out(discard)
    }
    :tidy_up => @tidy_up()
  }
}

// Staff have been told of every bad sheet, and what's left to print is just what the tray lacks.
fn Home.check_accounts(self) {
  expect @tray.all(sheet => @kept(sheet) == 0 or @needed(sheet) > 0)
  expect @tray.all(sheet => @kept(sheet) <= @needed(sheet) or @may_be_spare.has(sheet))
  expect @mangled.is_empty() or @state.hold is not none
  expect @state.booklets.size == @orders.size
  for name, order in @orders {
    expect @state.booklets[name].proof_number == @drafts.get(name)
    var sheets = List<RealSheet>()
    for sheet in order.one_copy(name) { sheets.push_unique(sheet) }
    expect @state.booklets[name].missing().sum()
      == sheets.sum(sheet => max(@needed(sheet) - @kept(sheet), 0))
  }
}

fn Home.check_complete_booklets(self) {
  for name, order in @orders {
    if not @state.is_complete(name) { continue }
    expect not @drafts.has(name)
    for sheet in order.one_copy(name) {
      expect @tray.count(other => other == sheet) >= @needed(sheet)
    }

    expect @tray.all(sheet => sheet.name != name or @needed(sheet) > 0)
    expect @mangled.all(sheet => sheet.name != name)
  }
}

// Plays the events, and checks the spool against the tray after each.
fn check_tray(first: Order, events: [Event]) {
  var home = Home {}
  home.place_order("moore", first)
  for event in events {
    home.play(event)
    home.check_accounts()
    home.check_complete_booklets()
  }

  // A restart would find the same state, in the same order.
  restored = json.decode_saved<Spool>(json.encode(home.state)).with_standard_papers()
  expect restored == home.state and restored.booklets.keys() == home.state.booklets.keys()

  // With no more trouble, everything gets finished.
  loop {
    home.finish_sheet(:confirmed, true)
    home.tidy_up()
    for name in home.drafts.keys() { home.approve(name) }
    home.feed()
    if home.state.feeding is none { break }
  }

  expect home.orders.all((name, _) => home.state.is_complete(name))
  home.check_complete_booklets()
  expect home.mangled.is_empty() and home.tray.all(sheet => home.needed(sheet) > 0)
}

test "whatever happens, a complete booklet has all of its sheets in the tray, and no others" (
  first: Order,
  events: List<Event>,
) {
  check_tray(first, events)
}

test "whenever a booklet is renamed, its sheets are still accounted for" (
  first: Order,
  before: List<Event>,
  after: List<Event>,
) {
  check_tray(first, before + [Event.rename(:moore, :young)] + after)
}

test "whenever a booklet is canceled, its sheets never pass for one that's renamed to its name" (
  orders: [Order; 2],
  before: List<Event>,
  between: List<Event>,
) {
  check_tray(
    orders[0],
    [Event.order(:young, orders[1]), :work(2)]
      + before
      + [Event.cancel(:moore)]
      + between
      + [Event.rename(:young, :moore)],
  )
}

test "a rename changes no place or estimate, among booklets with the same service time" (
  orders: [Order; 3],
  events: List<Event>,
) {
  var home = Home {}
  for at, name in ["moore", "adams", "young"] { home.place_order(name, orders[at]) }
  for event in events { home.play(event) }
  for (name, new_name) in [("moore", "zane"), ("adams", "moore"), ("young", "abel")] {
    home.rename(name, new_name)
    home.check_accounts()
  }
}

// Puts it all on one paper, with one wording for each sheet, so that most of its sheets are alike.
fn Order.made_alike(self) -> Order {
  var order = Order { ..self, cover: :white, inside: :white }
  for page in 0..4 * @sheets {
    order.wordings[page] = @wordings[min(page, 4 * @sheets - 1 - page) / 2]
  }

  order
}

test "whenever sheets that are alike are corrected, all of the surplus is listed, and no more" (
  first: Order,
  corrections: [Order; 2],
  is_printing_between: Bool,
) {
  for sheets_fed in 1..=first.copies * first.sheets + 1 {
    var events = List.filled(sheets_fed, Event.work(1))
    for correction in corrections {
      events.push(:order(:moore, correction.made_alike()))
      if is_printing_between { events.push(:work(1)) }
    }

    check_tray(first.made_alike(), events + [Event.work(1)])
  }
}

// Makes an order of two copies, whose sheets have these wordings from the cover inward.
fn order_of(sheets: [Wording]) -> Order {
  var wordings = [Wording.a; 12]
  for at, wording in sheets { wordings[2 * at] = wording }
  Order { cover: :white, inside: :white, copies: 2, sheets: sheets.size, wordings }
}

test "however a correction moves the sheets, each entry is told from the good pile in its place" {
  // These are all the booklets of up to three sheets, after an empty one.
  var all: List<List<Wording>> = [[]]
  for at in 0..7 { all += [all[at] + [Wording.a], all[at] + [Wording.b]] }
  for first in all[1..] {
    for corrected in all[1..] {
      for sheets_fed in 1..=2 * first.size + 1 {
        check_tray(
          order_of(first),
          List.filled(sheets_fed, Event.work(1)) + [Event.order(:moore, order_of(corrected))],
        )
      }
    }
  }
}

// Returns why the request is refused, or "" if it's carried out.
fn Home.complaint(edit self, request: Request) -> Text {
  @ask(request) catch e { return report.refusal(e) }
  ""
}

fn exported(has_failed: Bool) -> PageFile {
  if has_failed { [] } else { ['\n'] }
}

test "a request is refused just if it sends an empty page, and the lowest of them is named" (
  empty_pages: List<PageIndex>,
  singles: List<(PageIndex, Bool)>,
) {
  var home = Home {}
  home.place_order("moore", Order {
    cover: :ivory,
    inside: :white,
    copies: 1,
    sheets: 3,
    wordings: [:a; 12],
  })

  pages = List.filled_by(12, at => exported(empty_pages.any(index => index == at)))
  single_pages: List<(Int, PageFile)> =
    singles.map(((index, has_failed)) => (index + 1, exported(has_failed)))
  empty_singles = singles.filter(single => single.1).map(single => single.0)
  submission = Submission {
    name: "young",
    service,
    copies: 1,
    cover_paper: "ivory",
    inside_paper: "white",
    pages,
  }

  (request, empty) = each(
    (Request.submit(submission), empty_pages),
    (Request.correct(Correction { name: "moore", single_pages }), empty_singles),
    (
      Request.correct(Correction { name: "moore", pages, single_pages }),
      empty_pages + empty_singles,
    ),
  )
  complaint = home.complaint(request)
  if empty.min() is some(index) {
    expect complaint.contains("page {index + 1} is empty")
  } else {
    expect complaint == ""
  }
}
