// Puts the spool's booklets to the schedule, and turns its answers back into booklets and sheets.
import ./booklet { Booklet }
import ./labels { Name, Paper }
import ./schedule { Job, Queue, Run }
import ./spool { Spool }

pub type SheetTime = Duration where 1ms <= it <= 1h
pub type Allowance = Duration where 0s <= it <= 240h

// The operator's estimates. `folding` is how long before its service a booklet has to be printed,
// and `margin` is how much of its spare time is kept from any work that's brought forward.
pub data Timing { sheet: SheetTime, paper_change: Allowance, folding: Allowance, margin: Allowance }

pub type Next = idle | print(name: Name, position: Size) | load(name: Name, paper: Paper)

// A time is none if it's too far off for a Moment, as a full spool on a very slow printer can be.
pub data Estimate {
  name: Name,
  // For a draft, these two are about its proof.
  ready: Moment?,
  is_late: Bool,
  is_at_risk: Bool,
  // Only a draft has one.
  approve_by: Moment?,
}

// `estimates` has every booklet, in order of service time.
pub data Outlook { estimates: List<Estimate>, papers: List<Paper> }

// `names` has the booklet for each of the queue's jobs.
pub type Plan { state: read Spool, names: List<Name>, queue: Queue }

pub fn Plan.new(state: Spool, timing: Timing, now: Moment) -> Plan {
  claim identical(result.state, state) and result.names == state.by_service_time()
  claim result.queue.now == now.ms()
    and result.queue.loaded == state.paper
    and result.queue.change_time == timing.paper_change.ms()
    and result.queue.margin == timing.margin.ms()
  claim result.queue.jobs.size == result.names.size
  claim every at, name in result.names {
    is_job_for(result.queue.jobs[at], state.booklets[name], timing)
  }

  names = state.by_service_time()
  queue = Queue {
    jobs: names.map(name => job_for(state.booklets[name], timing)),
    now: now.ms(),
    loaded: state.paper,
    change_time: timing.paper_change.ms(),
    margin: timing.margin.ms(),
  }

  Plan { state, names, queue }
}

// The schedule is given the same queue after a rename, so every place and estimate is the same.
pub proof fn rename_keeps_the_plan(
  before: Spool,
  after: Spool,
  name: Name,
  new_name: Name,
  timing: Timing,
  now: Moment,
) {
  require spool.is_renamed(before, after, name, new_name)
  claim if Plan.new(before, timing, now) returns was {
    if Plan.new(after, timing, now) returns plan {
      plan.queue == was.queue
        and plan.names == was.names.map(other => if other == name { new_name } else { other })
    }
  }

  spool.rename_keeps_the_order(before, after, name, new_name)

  // Each place in the order has the same booklet, and so the same job.
  spec names = before.by_service_time()
  prove every at, other in after.by_service_time() {
    identical(after.booklets[other], before.booklets[names[at]])
  }
}

// The job allows time for every sheet that's to be printed, on that sheet's paper, and holds time
// for the rest of those that are missing.
spec fn is_job_for(job: Job, wanted: Booklet, timing: Timing) -> Bool {
  job.due == (wanted.service - timing.folding).ms()
    and job.is_draft == (wanted.proof_number is not none)
    and job.cover.paper == wanted.design.cover_paper
    and job.inside.paper == wanted.design.inside_paper
    and job.cover.time == wanted.to_print()[0] * timing.sheet.ms()
    and job.cover.time + job.inside.time == wanted.to_print().sum() * timing.sheet.ms()
    and job.cover.time + job.cover.held == wanted.missing()[0] * timing.sheet.ms()
    and job.inside.time + job.inside.held == wanted.missing()[1..].sum() * timing.sheet.ms()
}

fn job_for(wanted: Booklet, timing: Timing) -> Job {
  claim is_job_for(result, wanted, timing)

  to_print = wanted.to_print()
  missing = if wanted.is_draft() { wanted.missing() } else { copy to_print }
  Job {
    due: (wanted.service - timing.folding).ms(),
    cover: run_for(wanted.design.cover_paper, to_print[0], missing[0], timing),
    inside: run_for(wanted.design.inside_paper, to_print[1..].sum(), missing[1..].sum(), timing),
    is_draft: wanted.is_draft(),
  }
}

fn run_for(paper: Paper, to_print: Size, missing: Size, timing: Timing) -> Run {
  Run { paper, time: to_print * timing.sheet.ms(), held: (missing - to_print) * timing.sheet.ms() }
}

pub fn Plan.next(self) -> Next {
  // It's the schedule's own step.
  claim last Queue.next_step returned step and match step {
    none => result is :idle
    some(:load(job, paper)) => result == :load(@names[job], paper)
    some(:print(job, part)) => result is :print(name, position)
      and name == @names[job]
      and (position == 0) == (part is :cover)
  }

  match @queue.next_step() else return :idle {
    :load(job, paper) => :load(@names[job], paper)
    :print(job, :cover) => :print(@names[job], 0)
    :print(job, :inside) => :print(@names[job], next_inside_sheet(@state.booklets[@names[job]]))
  }
}

// All copies of one sheet are printed together, so that they make one pile to fold or throw away.
fn next_inside_sheet(wanted: Booklet) -> Size {
  claim result > 0 and wanted.to_print()[result] > 0
  claim every position in 1..result { wanted.to_print()[position] == 0 }

  after_cover = wanted.to_print()[1..].find_where(count => count > 0)
    else panic("the schedule only chooses a part that has work left")
  after_cover + 1
}

pub fn Plan.outlook(self) -> Outlook {
  // Unless staff are warned, a proof is expected in time to be approved.
  claim every estimate in result.estimates {
    if estimate.ready is some(ready) and estimate.approve_by is some(time) {
      ready <= time or estimate.is_at_risk
    }
  }

  forecast = @queue.forecast()
  ready_with_runs = if @queue.has_drafts() {
    @queue.with_runs().forecast().ready
  } else {
    copy forecast.ready
  }

  approve_by = @approval_times()
  estimates = List.filled_by(@names.size, job => {
    due = @queue.jobs[job].due
    Estimate {
      name: @names[job],
      ready: Moment.checked_from_ms(forecast.ready[job]),
      is_late: forecast.ready[job] > due,
      is_at_risk: ready_with_runs[job] > due
        or (approve_by[job] is some(time) and misses_approval(forecast.ready[job], time)),
      approve_by: if approve_by[job] is some(time) { Moment.checked_from_ms(time) } else { none },
    }
  })

  Outlook { estimates, papers: forecast.papers }
}

// Whether it's too late to approve a draft by that time, or will be once its proof is ready. One
// comparison tells both, since the forecast has a proof that's already printed as ready now, and
// any other as ready later.
fn misses_approval(proof_ready: Int, approve_by: Int) -> Bool { proof_ready > approve_by }

// Returns when each draft has to be approved, for its run to end before the next draft's has to
// begin, and with its own margin to spare.
fn Plan.approval_times(self) -> List<Int?> {
  var times: List<Int?> = List.filled(@names.size, none), next = Int.max_value()
  for at, job in reverse @queue.jobs {
    if not job.is_draft { continue }
    end = min(job.due - @queue.margin, next)
    next = end - 2 * @queue.change_time - job.held_time()
    times[at] = next
  }

  times
}
