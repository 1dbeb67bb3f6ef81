// Decides what the printer does next, and estimates when each booklet will be ready. It only knows
// papers and times, which are all in milliseconds.
import ./labels { Paper }

part schedule_detour, schedule_grouping, schedule_rule

// The printing that's left to do on one part of a booklet. `held` is what approving a draft would
// add to it.
pub data Run { paper: Paper, time: Size, held: Size = 0 }

fn Run.released(self) -> Run { Run { paper: @paper, time: @time + @held } }

pub type Part = cover | inside

// A booklet is on time if its last sheet is printed by `due`. A draft's work is just its proof,
// and it's still a draft once that's printed.
pub data Job { due: Int, cover: Run, inside: Run, is_draft: Bool = false }

pub fn Job.has_work(self) -> Bool { @cover.time > 0 or @inside.time > 0 }

pub fn Job.held_time(self) -> Int { @cover.held + @inside.held }

pub fn Job.run(self, part: Part) -> Run {
  match part {
    :cover => @cover
    :inside => @inside
  }
}

// Returns the part that can be printed with no change of paper.
fn Job.part_on(self, loaded: Paper?) -> Part? {
  if @inside.time > 0 and loaded == @inside.paper { return :inside }
  if @cover.time > 0 and loaded == @cover.paper { :cover } else { none }
}

// The cover goes first if neither paper is loaded, since the next booklet is likelier to share the
// inside's paper.
fn Job.paper_to_load(self) -> Paper {
  if @cover.time > 0 { @cover.paper } else { @inside.paper }
}

// Returns how long the job takes with its changes of paper, and leaves its last paper in `loaded`.
fn Job.print_whole(self, edit loaded: Paper?, change_time: Size) -> Int {
  claim result == time_for([self], 1, old loaded, change_time)
  claim loaded == paper_after([self], 1, old loaded)

  (one, other) = if loaded == @inside.paper { (@inside, @cover) } else { (@cover, @inside) }
  var time = 0
  for run in [one, other] {
    if run.time == 0 { continue }
    if loaded != run.paper {
      time += change_time
      loaded = run.paper
    }

    time += run.time
  }

  time
}

// The jobs are in order of service time. Work that's moved ahead delays none to within `margin` of
// when it's due.
pub data Queue { jobs: List<Job>, now: Int, loaded: Paper?, change_time: Size, margin: Size }

pub fn Queue.has_drafts(self) -> Bool {
  // Without any, there's no need to ask what approving them would do.
  claim result or every approved: Queue {
    if is_with_runs(self, approved) { approved == self }
  }

  @jobs.any(job => job.is_draft or job.cover.held > 0 or job.inside.held > 0)
}

// The queue as it would be if each draft were an approved booklet with one more copy.
pub fn Queue.with_runs(self) -> Queue {
  claim is_with_runs(self, result)

  jobs = @jobs.map(job => Job {
    due: job.due,
    cover: job.cover.released(),
    inside: job.inside.released(),
  })

  Queue { ..self, jobs }
}

// `job` is a position in the queue.
pub type Step = print(job: Size, part: Part) | load(job: Size, paper: Paper)

// Some steps, each with the time when it ends, and the queue that they leave.
data Stretch { steps: List<(Step, Int)>, after: Queue }

pub fn Queue.next_step(self) -> Step? {
  claim (result is none) == every job in @jobs { not job.has_work() }
  claim if result is some(step) { is_allowed(self, step) or @is_proof_that_fits(job_of(step)) }
  claim if result is some(step) {
    leaves_room_for_runs(self, step) or @is_proof_that_fits(job_of(step))
  }

  (try @next_stretch()).steps[0].0
}

// A family is waiting for a proof, so it goes first if it can. If one fits but can't be begun yet,
// no other work is brought forward to keep it waiting longer.
fn Queue.next_stretch(self) -> Stretch? {
  claim (result is none) == every job in @jobs { not job.has_work() }
  claim if result is some(stretch) {
    is_stretch_of(self, stretch.steps, stretch.after)
      and keeps_promises(self, stretch.after)
      and stretch.steps.first() is some((step, _))
      and (is_allowed(self, step) or @is_proof_that_fits(job_of(step)))
      and (leaves_room_for_runs(self, step) or @is_proof_that_fits(job_of(step)))
  }

  fitting = @first_proof_that_fits()
  if fitting is some(job) and @detour(job) is some(stretch) { return stretch }

  step = try @usual_step(may_group: fitting is none)
  after = @after_step(step, @printing_time(step))
  Stretch { steps: [(step, after.now)], after }
}

// Works in order of service time. But before it asks for other paper, it may bring forward the
// parts of later booklets that use the loaded paper.
fn Queue.usual_step(self, may_group: Bool) -> Step? {
  claim (result is none) == every job in @jobs { not job.has_work() }
  claim if result is some(step) { is_allowed(self, step) and leaves_room_for_runs(self, step) }

  first = try @jobs.find_where(job => job.has_work())
  if @jobs[first].part_on(@loaded) is some(part) {
    proof first_job_is_harmless(self, first, part)
    return :print(first, part)
  }

  if may_group and @step_out_of_turn() is some(step) { return step }
  :load(first, @jobs[first].paper_to_load())
}

// Returns the latest that work which is moved ahead may make a job, given its `estimate` in order.
// A job that's already late, or within its margin, can't be delayed at all.
fn Queue.latest_allowed(self, job: Size, estimate: Int) -> Int {
  if @jobs[job].has_work() { max(@jobs[job].due - @margin, estimate) } else { Int.max_value() }
}

// Returns when each job would be ready if they were printed whole, one after another.
fn Queue.times_in_order(self) -> List<Int> {
  claim result.size == @jobs.size
  claim every at in 0..@jobs.size { result[at] == @estimate(at) }

  var times = List<Int>(), time = @now, loaded: Paper? = copy @loaded
  for done, job in @jobs {
    invariant time == @now + time_for(@jobs, done, @loaded, @change_time)
    invariant loaded == paper_after(@jobs, done, @loaded)

    time += job.print_whole(edit loaded, @change_time)
    times.push(time)
  }

  times
}

// Returns the queue as it would be once one part of a job had been worked on for this long.
fn Queue.after_printing(self, job: Size, part: Part, time: Size) -> Queue {
  require job < @jobs.size and time <= @jobs[job].run(part).time
  claim is_after_print(self, result, job, part, time)

  var after = copy self
  match part {
    :cover => after.jobs[job].cover.time -= time
    :inside => after.jobs[job].inside.time -= time
  }

  after.now += time
  after
}

fn Queue.printing_time(self, step: Step) -> Size {
  if step is :print(job, part) { @jobs[job].run(part).time } else { 0 }
}

// Returns the queue as it would be after its next step, of which at most `max_printing` is spent on
// printing. The daemon decides afresh after each sheet, so the rule has to hold for any part of a
// step, as well as for the whole.
fn Queue.after_step(self, step: Step, max_printing: Size) -> Queue {
  claim result.jobs.size == @jobs.size and result.margin == @margin
  claim result.now >= @now
  claim if is_allowed(self, step) { keeps_promises(self, result) }
  claim every at in 0..@jobs.size {
    result.jobs[at].due == @jobs[at].due
      and (result.jobs[at] == @jobs[at] or (step is :print(job, _) and job == at))
  }

  match step {
    :print(job, part) => @after_printing(job, part, min(@jobs[job].run(part).time, max_printing))
    :load(job, paper) => {
      after = Queue { ..copy self, loaded: paper, now: @now + @change_time }
      prove if is_allowed(self, step) { keeps_promises(self, after) } by {
        loading_keeps_promises(self, after, job)
      }

      after
    }
  }
}

// `ready` says when each job's last sheet will be printed, which is now if it has none left, and
// `papers` what staff will be asked to load, in order.
pub data Forecast { ready: List<Int>, papers: List<Paper> }

// Plays the steps through to the end, supposing that staff change the paper as soon as they're
// asked.
pub fn Queue.forecast(self) -> Forecast {
  claim result.ready.size == @jobs.size
  claim every at in 0..@jobs.size {
    if @jobs[at].has_work() {
      result.ready[at] <= max(@jobs[at].due - @margin, @estimate(at))
    }
  }

  var future = copy self, ready = List.filled(@jobs.size, @now), papers = List<Paper>()
  while future.next_stretch() is some(stretch) {
    invariant future.jobs.size == @jobs.size
      and ready.size == @jobs.size
      and future.margin == @margin
    invariant every at in 0..@jobs.size { future.jobs[at].due == @jobs[at].due }
    invariant every at in 0..@jobs.size {
      if @jobs[at].has_work() {
        limit = max(@jobs[at].due - @margin, @estimate(at))
        ready[at] <= limit and (not future.jobs[at].has_work() or future.estimate(at) <= limit)
      }
    }

    for (step, end) in stretch.steps {
      match step {
        :print(job, _) => ready[job] = end
        :load(_, paper) => papers.push(paper)
      }
    }

    future = stretch.after
  }

  Forecast { ready, papers }
}
