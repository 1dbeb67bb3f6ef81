// Moves a draft's proof ahead of the other work, where the booklets that it delays can spare the
// time.
part of schedule

// Works on the first proof that fits, until the queue could go on in order with no harm done.
//
// The daemon chooses afresh after each step, and a change of paper for one proof can make an
// earlier one fit, or the same one no longer fit. Then the change might never be made up for, so
// this looks ahead, and returns none if the first step shouldn't be taken.
fn Queue.detour(self, first: Size) -> Stretch? {
  var future = copy self, job = first, limits = @limits(), steps = List<(Step, Int)>()
  loop {
    step = future.step_for(job)
    if step is :load(_, _) and steps.last() is some((:load(_, _), _)) { return none }
    future = future.after_step(step, future.printing_time(step))
    steps.push((step, future.now))
    if future.is_within(limits) { return Stretch { steps, after: future } }

    // It will look ahead from here too, and has to find that it can go on.
    for at, limit in future.limits() { limits[at] = min(limits[at], limit) }
    job = try future.first_proof_that_fits()
  }
}

fn Queue.step_for(self, job: Size) -> Step {
  part = @jobs[job].part_on(@loaded) else return :load(job, @jobs[job].paper_to_load())
  :print(job, part)
}

// Returns the latest that each job's estimate may become.
fn Queue.limits(self) -> List<Int> {
  estimates = @times_in_order()
  List.filled_by(@jobs.size, at => {
    if @jobs[at].has_work() { max(@jobs[at].due - @margin, estimates[at]) } else { Int.max_value() }
  })
}

fn Queue.is_within(self, limits: [Int]) -> Bool {
  every at, time in @times_in_order() { time <= limits[at] }
}

fn Queue.first_proof_that_fits(self) -> Size? {
  first = try @jobs.find_where(job => job.is_proof and job.has_work())
  limits = @limits()
  for job in first..@jobs.size {
    if @jobs[job].is_proof and @jobs[job].has_work() and @can_go_first(job, limits) { return job }
  }

  none
}

// Whether the other jobs keep within their limits, if they're printed in order after all of this
// one.
fn Queue.can_go_first(self, early: Size, limits: [Int]) -> Bool {
  var time = @now, loaded: Paper? = copy @loaded
  time += @jobs[early].print_whole(edit loaded, @change_time)
  for at, job in @jobs {
    if at == early { continue }
    time += job.print_whole(edit loaded, @change_time)
    if time > limits[at] { return false }
  }

  true
}
