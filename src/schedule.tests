import random

// A part with no printing left.
fn nothing_on(paper: Paper) -> Run { Run { paper, time: 0 } }

// A job with 10 of printing on an ivory cover, and 20 on white inside sheets.
fn usual(due: Int) -> Job {
  Job { due, cover: Run { paper: "ivory", time: 10 }, inside: Run { paper: "white", time: 20 } }
}

fn finished(due: Int) -> Job {
  Job { due, cover: nothing_on("ivory"), inside: nothing_on("ivory") }
}

fn usual_proof(due: Int) -> Job { Job { ..usual(due), is_draft: true } }

// A job with 10 of printing, all on one paper.
fn card(paper: Paper, due: Int, is_draft: Bool = false) -> Job {
  Job { due, cover: Run { paper, time: 10 }, inside: nothing_on(paper), is_draft }
}

fn queue(loaded: Paper?, jobs: List<Job>) -> Queue {
  Queue { jobs, now: 0, loaded, change_time: 100, margin: 0 }
}

test "a booklet begins with the paper that's loaded, or else with its cover" {
  expect queue("white", [usual(0)]).forecast() == Forecast { ready: [130], papers: ["ivory"] }
  expect queue("ivory", [usual(0)]).forecast() == Forecast { ready: [130], papers: ["white"] }
  expect queue(each(none, "blue"), [usual(0)]).forecast()
    == Forecast { ready: [230], papers: ["ivory", "white"] }
}

test "booklets with no time to spare are printed whole, one after another" {
  expect queue("white", [usual(130), usual(260), usual(390)]).forecast()
    == Forecast { ready: [130, 260, 390], papers: ["ivory", "white", "ivory"] }
}

test "there's no step when there's nothing to print" {
  expect queue("white", []).next_step() is none
  expect queue("white", [finished(0)]).next_step() is none
}

test "with time to spare, all of the work on one paper is done together" {
  expect queue("white", [usual(999), usual(999), usual(999)]).forecast()
    == Forecast { ready: [170, 180, 190], papers: ["ivory"] }
}

test "work is only brought forward if the booklet ahead is still on time, to the millisecond" {
  expect queue("white", [usual(150), usual(999)]).forecast()
    == Forecast { ready: [150, 160], papers: ["ivory"] }
  expect queue("white", [usual(149), usual(999)]).forecast()
    == Forecast { ready: [130, 260], papers: ["ivory", "white"] }
}

test "the booklet ahead keeps its margin, to the millisecond" {
  (margin, ready) = each((50, 150), (51, 130))
  expect Queue { ..queue("white", [usual(200), usual(999)]), margin }.forecast().ready[0] == ready
}

test "a booklet that's within its margin doesn't hold up work that brings it forward" {
  long = Job { ..usual(700), cover: Run { paper: "ivory", time: 500 } }
  expect Queue { ..queue("white", [usual(700), long]), margin: 100 }.forecast()
    == Forecast { ready: [150, 650], papers: ["ivory"] }
}

test "a booklet that's late already isn't made later" {
  expect queue("white", [usual(-5), usual(999)]).forecast().ready == [130, 260]
}

test "a short run goes ahead where a long one can't" {
  long = Job { ..usual(9999), inside: Run { paper: "white", time: 500 } }
  expect queue("white", [usual(150), long, usual(9999)]).forecast().ready == [150, 770, 170]
}

test "a booklet that's finished holds nothing up, however long ago it was due" {
  expect queue("white", [finished(-999), usual(999), usual(999)]).forecast().papers == ["ivory"]
}

type FewPapers = a | b | c
type FewSheets = Int where 0 <= it <= 4
type SmallMargin = Int where 0 <= it <= 20
type SoonDue = Int where -5 <= it <= 60

data SmallJob {
  due: SoonDue,
  cover: FewPapers,
  covers: FewSheets,
  inside: FewPapers,
  insides: FewSheets,
  is_draft: Bool,
  held_covers: FewSheets = 0,
  held_insides: FewSheets = 0,
}

type SmallJobs = List<SmallJob> where it.size <= 8

// A printer that takes 1 for a sheet, and whose sheets are a plain list of papers for each job.
data SlowPrinter {
  sheets: List<List<Text>>,
  loaded: Text?,
  change_time: Size,
  now: Int = 0,
  ready: List<Int>,
}

fn SlowPrinter.load(edit self, paper: Text) {
  @loaded = paper
  @now += @change_time
}

fn SlowPrinter.print(edit self, job: Size) {
  at = @sheets[job].find_where(paper => @loaded == paper) else panic("the wrong paper is loaded")
  _ = @sheets[job].remove(at)
  @now += 1
  @ready[job] = @now
}

// Returns when each job is ready if they're printed whole, one after another.
fn SlowPrinter.ready_in_order(self) -> List<Int> {
  var printer = copy self
  for job in 0..@sheets.size {
    while copy printer.sheets[job].first() is some(first) {
      if not printer.sheets[job].any(paper => printer.loaded == paper) { printer.load(first) }
      printer.print(job)
    }
  }

  printer.ready
}

fn slow_printer(small: [SmallJob], loaded: FewPapers?, change_time: Size) -> SlowPrinter {
  SlowPrinter {
    sheets: small.map(
      job => List.filled(job.covers, "{job.cover.name}")
        + List.filled(job.insides, "{job.inside.name}")
    ),
    loaded: loaded.map(paper => "{paper.name}"),
    change_time,
    ready: List.filled(small.size, 0),
  }
}

fn SmallJob.job(self) -> Job {
  Job {
    due: @due,
    cover: Run { paper: "{@cover.name}", time: @covers, held: @held_covers },
    inside: Run { paper: "{@inside.name}", time: @insides, held: @held_insides },
    is_draft: @is_draft,
  }
}

fn check_queue(small: [SmallJob], loaded: FewPapers?, change_time: Size, margin: Size) {
  var grouped = slow_printer(small, loaded, change_time)
  in_order = grouped.ready_in_order()
  jobs = small.map(job => job.job())
  var left = Queue { jobs, now: 0, loaded: grouped.loaded, change_time, margin }
  forecast = left.forecast()
  while left.next_step() is some(step) {
    match step {
      :print(job, _) => grouped.print(job)
      :load(_, paper) => grouped.load(paper)
    }

    left = left.after_step(step, 1)
  }

  expect grouped.sheets.all(sheets => sheets.is_empty()) and grouped.ready == forecast.ready
  for at, job in small {
    expect grouped.ready[at] <= max(job.due - margin, in_order[at])
  }
}

test "deciding afresh after each sheet meets the forecast, and harms no booklet" (
  small: SmallJobs,
  loaded: FewPapers?,
  change_time: FewSheets,
  margin: SmallMargin,
) {
  check_queue(small, loaded, change_time, margin)
}

// Even among queues like these, proofs only get in each other's way in about one of 3,000.
test "it does so too in many queues that are crowded with proofs" {
  set_time_limit(120s)
  var rng = random.new(1)
  for _ in 0..50_000 {
    small = List.filled_by(8, _ => SmallJob {
      due: rng.below(60),
      cover: FewPapers.all[rng.below(3)],
      covers: 1 + rng.below(4),
      inside: FewPapers.all[rng.below(3)],
      insides: 4 * rng.below(2),
      is_draft: rng.below(2) == 0,
    })

    check_queue(small.sorted_by(job => job.due), :a, 3, 0)
  }
}

// Whether every job keeps its margin, if `count` sheets of one are printed first, on paper a.
fn can_spare(small: [SmallJob], early: Size, count: Size, margin: Size) -> Bool {
  var printer = slow_printer(small, :a, 3)
  in_order = printer.ready_in_order()
  for _ in 0..count { printer.print(early) }
  every at, ready in printer.ready_in_order() { ready <= max(small[at].due - margin, in_order[at]) }
}

// Returns the first part on paper a that's either in its turn, or can be spared the time both as
// things stand and with every draft approved.
fn part_to_print(small: [SmallJob], margin: Size) -> Step? {
  approved = small.map(job => SmallJob {
    ..job,
    covers: job.covers + job.held_covers,
    insides: job.insides + job.held_insides,
  })

  for at, job in small {
    is_inside = job.inside is :a and job.insides > 0
    count = if is_inside { job.insides } else if job.cover is :a { job.covers } else { 0 }
    is_in_turn = small[..at].all(ahead => ahead.covers + ahead.insides == 0)
    fits = can_spare(small, at, count, margin) and can_spare(approved, at, count, margin)
    if count > 0 and (is_in_turn or fits) {
      return :print(at, if is_inside { :inside } else { :cover })
    }
  }

  none
}

test "work is brought forward just if every margin is kept, with the drafts' runs and without" {
  var rng = random.new(1)
  for _ in 0..5000 {
    drawn = List.filled_by(5, _ => {
      is_draft = rng.below(3) == 0
      SmallJob {
        due: rng.below(60),
        cover: FewPapers.all[rng.below(3)],
        covers: rng.below(if is_draft { 2 } else { 5 }),
        inside: FewPapers.all[rng.below(3)],
        insides: rng.below(if is_draft { 2 } else { 5 }),
        is_draft,
        held_covers: if is_draft { rng.below(4) } else { 0 },
        held_insides: if is_draft { rng.below(4) } else { 0 },
      }
    })

    (small, margin) = (drawn.sorted_by(job => job.due), rng.below(10))
    waiting = Queue {
      jobs: small.map(job => job.job()),
      now: 0,
      loaded: "a",
      change_time: 3,
      margin,
    }

    if waiting.first_proof_that_fits() is none {
      if part_to_print(small, margin) is some(step) {
        expect waiting.next_step() == step
      } else {
        expect waiting.next_step() is not some(:print(_, _))
      }

      check_queue(small, :a, 3, margin)
    }
  }
}

// In order, a `last` job with 10 of printing on blue is ready at 5360. But if the second job's
// inside is brought forward, that job no longer ends on white. So the third begins with blue and
// doesn't end on it, which costs `last` a change of paper.
fn queue_ending_with(last: Job) -> Queue {
  long = Job { ..card("blue", 9999), inside: Run { paper: "white", time: 5000 } }
  queue("white", [Job { ..usual(999), inside: nothing_on("white") }, usual(9999), long, last])
}

test "work isn't brought forward if that would cost a booklet behind it a change of paper" {
  (due, step) = each((5459, Step.load(0, "ivory")), (5460, Step.print(1, :inside)))
  expect queue_ending_with(Job { ..card("blue", due), inside: nothing_on("white") }).next_step()
    == step
}

test "nor is it if that would cost a later draft's run a change of paper" {
  (due, step) = each((5459, Step.load(0, "ivory")), (5460, Step.print(1, :inside)))
  run = Run { paper: "blue", time: 0, held: 10 }
  expect queue_ending_with(Job { due, cover: run, inside: nothing_on("white"), is_draft: true })
      .next_step()
    == step
}

test "a proof only goes first if the booklet ahead keeps its margin after the change back" {
  (due, ready) = each((290, [240, 130]), (289, [10, 140]))
  jobs: List<Job> = [card("white", due), usual_proof(999)]
  expect Queue { ..queue("white", jobs), margin: 50 }.forecast().ready == ready
}

test "a proof still goes first if it only delays a draft's run" {
  overdue = Job {
    due: 0,
    cover: Run { paper: "white", time: 0, held: 10 },
    inside: nothing_on("white"),
    is_draft: true,
  }

  expect queue("white", [overdue, card("white", 999), usual_proof(999)]).forecast().ready[2] == 130
}

test "a proof doesn't go first if its changes of paper would harm a booklet behind it" {
  (due, step) = each((330, Step.load(1, "ivory")), (329, Step.print(0, :cover)))
  jobs: List<Job> = [card("white", 300), card("ivory", 300, is_draft: true), card("ivory", due)]
  expect queue("white", jobs).next_step() == step
}

test "a late booklet doesn't hold up a proof that doesn't delay it" {
  jobs: List<Job> = [card("white", 220), card("ivory", 220, is_draft: true), card("white", 220)]
  expect queue("white", jobs).forecast().ready == [220, 110, 230]
}

test "the first proof that fits goes first, even if it's not on the loaded paper" {
  (due, step) = each((220, Step.load(1, "ivory")), (219, Step.print(2, :cover)))
  proofs: List<Job> = [card("ivory", 999, is_draft: true), card("white", 999, is_draft: true)]
  expect queue("white", [card("white", due)] + proofs).next_step() == step
}

test "a proof isn't kept waiting to save a change of paper" {
  expect queue("white", [usual_proof(999), usual(999)]).forecast()
    == Forecast { ready: [130, 260], papers: ["ivory", "white"] }
}

test "a proof isn't begun if another would then cut in, and make a late booklet later" {
  // The cream proof fits. But once cream was loaded the blue one would too, at the last job's cost.
  late = Job { ..card("white", 700), inside: Run { paper: "blue", time: 500 } }
  proofs: List<Job> = [card("blue", 700, is_draft: true), card("cream", 700, is_draft: true)]
  crowded = queue("white", [card("white", 700)] + proofs + [late])
  expect crowded.first_proof_that_fits() == 2
  expect crowded.forecast().ready == [10, 120, 230, 940]
}

test "nor is it begun if another would cut in on the same paper" {
  first = Job { ..card("ivory", 700, is_draft: true), inside: Run { paper: "blue", time: 10 } }
  second = Job { ..first, inside: Run { paper: "cream", time: 10 } }
  late = Job { ..card("blue", 700), inside: Run { paper: "white", time: 500 } }
  crowded = queue("white", [card("white", 700), first, second, late, card("white", 700)])
  expect crowded.first_proof_that_fits() == 2
  expect crowded.forecast().ready == [10, 230, 450, 1160, 1170]
}

test "staff aren't asked for paper that nothing would then be printed on" {
  jobs: List<Job> = [
    usual(900),
    card("blue", 900, is_draft: true),
    Job { ..card("cream", 900, is_draft: true), inside: Run { paper: "ivory", time: 10 } },
    card("white", 900),
    Job { ..card("blue", 900), inside: Run { paper: "blue", time: 500 } },
  ]
  expect queue("white", jobs).first_proof_that_fits() == 2
  expect queue("white", jobs).forecast().papers == ["blue", "cream", "ivory", "white", "blue"]
}
