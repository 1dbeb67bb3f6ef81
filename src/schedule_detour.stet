// Moves a draft's proof ahead of the other work, where the booklets that it delays can spare the
// time.
part of schedule

// Works on the first proof that fits, until the queue could go on in order with no harm done.
//
// The daemon chooses afresh after each step, and a change of paper for one proof can make an
// earlier one fit, or the same one no longer fit. Then the change might never be made up for, so
// this looks ahead, and returns none if the first step shouldn't be taken.
fn Queue.detour(self, first: Size) -> Stretch? {
  require @jobs[first].has_work()
  claim if result is some(stretch) {
    is_stretch_of(self, stretch.steps, stretch.after)
      and keeps_promises(self, stretch.after)
      and stretch.steps.first() is some((step, _))
      and job_of(step) == first
  }

  var future = copy self, job = first, limits = @limits(), steps = List<(Step, Int)>()
  loop {
    invariant is_stretch_of(self, steps, future)
    invariant job < @jobs.size and future.jobs[job].has_work()
    invariant first == if steps.is_empty() { job } else { job_of(steps[0].0) }
    invariant limits.size == @jobs.size and every at in 0..@jobs.size {
      if @jobs[at].has_work() { limits[at] <= max(@jobs[at].due - @margin, @estimate(at)) }
    }

    step = future.step_for(job)
    if step is :load(_, _) and steps.last() is some((:load(_, _), _)) { return none }
    future = future.after_step(step, future.printing_time(step))
    steps.push((step, future.now))
    if future.is_within(limits) { return Stretch { steps, after: future } }

    // It will look ahead from here too, and has to find that it can go on.
    for at, limit in future.limits() { limits[at] = min(limits[at], limit) }
    job = try future.first_proof_that_fits()
  }
}

fn Queue.step_for(self, job: Size) -> Step {
  part = @jobs[job].part_on(@loaded) else return :load(job, @jobs[job].paper_to_load())
  :print(job, part)
}

// Returns the latest that each job's estimate may become.
fn Queue.limits(self) -> List<Int> {
  claim result.size == @jobs.size
  claim every at in 0..@jobs.size {
    if @jobs[at].has_work() { result[at] == max(@jobs[at].due - @margin, @estimate(at)) }
  }

  estimates = @times_in_order()
  List.filled_by(@jobs.size, at => @latest_allowed(at, estimates[at]))
}

fn Queue.is_within(self, limits: [Int]) -> Bool {
  every at, time in @times_in_order() { time <= limits[at] }
}

fn Queue.first_proof_that_fits(self) -> Size? {
  claim if result is some(job) { @is_proof_that_fits(job) }
  claim every job in 0..(result else @jobs.size) { not @is_proof_that_fits(job) }

  first = try @jobs.find_where(job => job.is_draft and job.has_work())
  limits = @limits()
  for job in first..@jobs.size {
    if @jobs[job].is_draft and @jobs[job].has_work() and @can_go_first(job, limits) { return job }
  }

  none
}

// Whether the other jobs keep within their limits, if they're printed in order after all of this
// one.
fn Queue.can_go_first(self, early: Size, limits: [Int]) -> Bool {
  require early < @jobs.size and limits.size == @jobs.size
  claim result == every at in 0..@jobs.size {
    if at != early and @jobs[at].has_work() { @estimate_behind(early, at) <= limits[at] }
  }

  var time = @now, loaded: Paper? = copy @loaded
  time += @jobs[early].print_whole(edit loaded, @change_time)
  spec end_paper = loaded
  for at, job in @jobs {
    invariant time == @estimate_behind(early, at - 1)
    invariant loaded == paper_after(without(@jobs, early), at, end_paper)

    if at == early or not job.has_work() { continue }
    time += job.print_whole(edit loaded, @change_time)
    if time > limits[at] { return false }
  }

  true
}
