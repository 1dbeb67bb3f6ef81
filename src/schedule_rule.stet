// The rule that neither saving a paper change nor moving a proof ahead eats into a booklet's
// margin, and why it holds. None of it runs.
part of schedule

// The paper that's in the printer after the first `count` jobs are printed whole and in order. A
// job with two papers ends on its inside's, unless it began there.
spec fn paper_after(jobs: [Job], count: Int, loaded: Paper?) -> Paper? {
  if count <= 0 or count > jobs.size { return loaded }
  before = paper_after(jobs, count - 1, loaded)
  job = jobs[count - 1]
  if not job.has_work() { return before }
  if job.cover.time == 0 { return job.inside.paper }
  if job.inside.time == 0 or before == job.inside.paper {
    job.cover.paper
  } else {
    job.inside.paper
  }
}

// How long those jobs take: their printing, and a change for each paper that a job doesn't find
// loaded.
spec fn time_for(jobs: [Job], count: Int, loaded: Paper?, change_time: Size) -> Int {
  claim result >= 0

  if count <= 0 or count > jobs.size { return 0 }
  before = paper_after(jobs, count - 1, loaded)
  job = jobs[count - 1]
  loads_inside = job.inside.time > 0 and before != job.inside.paper
  loads_cover = job.cover.time > 0
    and before != job.cover.paper
    and not (loads_inside and job.cover.paper == job.inside.paper)
  time_for(jobs, count - 1, loaded, change_time)
    + job.cover.time
    + job.inside.time
    + (if loads_inside { change_time } else { 0 })
    + (if loads_cover { change_time } else { 0 })
}

// When a job would be ready if no paper change were saved.
spec fn Queue.estimate(self, job: Int) -> Int {
  @now + time_for(@jobs, job + 1, @loaded, @change_time)
}

// `after` is `before`, once one part of a job has been printed for `time`.
spec fn is_after_print(before: Queue, after: Queue, job: Int, part: Part, time: Int) -> Bool {
  after.now == before.now + time
    and after.loaded == before.loaded
    and after.change_time == before.change_time
    and after.margin == before.margin
    and after.jobs.size == before.jobs.size
    and 0 <= job < before.jobs.size
    and (every at in 0..before.jobs.size { at == job or after.jobs[at] == before.jobs[at] })
    and after.jobs[job].due == before.jobs[job].due
    and after.jobs[job].is_draft == before.jobs[job].is_draft
    and after.jobs[job].cover.paper == before.jobs[job].cover.paper
    and after.jobs[job].inside.paper == before.jobs[job].inside.paper
    and after.jobs[job].cover.held == before.jobs[job].cover.held
    and after.jobs[job].inside.held == before.jobs[job].inside.held
    and after.jobs[job].cover.time
      == before.jobs[job].cover.time - (if part is :cover { time } else { 0 })
    and after.jobs[job].inside.time
      == before.jobs[job].inside.time - (if part is :inside { time } else { 0 })
}

// Every job that's delayed still has its margin to spare, so no late one is later.
spec fn keeps_promises(before: Queue, after: Queue) -> Bool {
  every at in 0..before.jobs.size {
    if before.jobs[at].has_work() {
      after.estimate(at) <= max(before.jobs[at].due - before.margin, before.estimate(at))
    }
  }
}

// Printing this part for any time up to `most` keeps the promises.
spec fn is_harmless(queue: Queue, job: Size, part: Part, most: Int) -> Bool {
  every after: Queue {
    time = after.now - queue.now
    if 0 <= time <= most and is_after_print(queue, after, job, part, time) {
      keeps_promises(queue, after)
    }
  }
}

// `approved` is `queue`, with all that's held to be printed too.
spec fn is_with_runs(queue: Queue, approved: Queue) -> Bool {
  approved.now == queue.now
    and approved.loaded == queue.loaded
    and approved.change_time == queue.change_time
    and approved.margin == queue.margin
    and approved.jobs.size == queue.jobs.size
    and every at in 0..queue.jobs.size {
      (was, job) = (queue.jobs[at], approved.jobs[at])
      job.due == was.due
        and not job.is_draft
        and is_released(was.cover, job.cover)
        and is_released(was.inside, job.inside)
    }
}

spec fn is_released(was: Run, run: Run) -> Bool {
  run.paper == was.paper and run.time == was.time + was.held and run.held == 0
}

// Work that's printed out of its turn would be harmless even if every draft were approved now.
spec fn leaves_room_for_runs(queue: Queue, step: Step) -> Bool {
  :print(job, part) = step else return true
  is_first(queue, job) or every approved: Queue {
    if job < queue.jobs.size and is_with_runs(queue, approved) {
      is_harmless(approved, job, part, queue.jobs[job].run(part).time)
    }
  }
}

spec fn is_first(queue: Queue, job: Int) -> Bool {
  0 <= job < queue.jobs.size
    and queue.jobs[job].has_work()
    and every at in 0..job { not queue.jobs[at].has_work() }
}

// The stretch only works on jobs that had work left, and all of its steps have ended when it does.
spec fn is_stretch_of(before: Queue, steps: [(Step, Int)], after: Queue) -> Bool {
  after.jobs.size == before.jobs.size
    and after.margin == before.margin
    and (every at in 0..before.jobs.size {
      after.jobs[at].due == before.jobs[at].due
        and (before.jobs[at].has_work() or not after.jobs[at].has_work())
    })
    and every (step, end) in steps {
      end <= after.now and job_of(step) < before.jobs.size and before.jobs[job_of(step)].has_work()
    }
}

spec fn job_of(step: Step) -> Size {
  match step {
    :print(job, _) | :load(job, _) => job
  }
}

// The jobs, with no work left of one of them.
spec fn without(jobs: [Job], done: Int) -> [Job] {
  claim result.size == jobs.size
  claim every at in 0..jobs.size {
    if at == done { not result[at].has_work() } else { result[at] == jobs[at] }
  }

  job = jobs.get(done) else return jobs
  nothing = Run { paper: job.cover.paper, time: 0 }
  jobs[..done] + [Job { ..job, cover: nothing, inside: nothing }] + jobs[done + 1..]
}

// When a job would be ready if all of `early` were printed now, and then the others in order.
spec fn Queue.estimate_behind(self, early: Size, job: Int) -> Int {
  first = @jobs.get(early) else return @estimate(job)
  @now
    + time_for([first], 1, @loaded, @change_time)
    + time_for(without(@jobs, early), job + 1, paper_after([first], 1, @loaded), @change_time)
}

// It's a proof, and printing the rest of it now leaves every job that it delays its margin.
spec fn Queue.is_proof_that_fits(self, early: Size) -> Bool {
  early < @jobs.size
    and @jobs[early].is_draft
    and @jobs[early].has_work()
    and every at in 0..@jobs.size {
      if at != early and @jobs[at].has_work() {
        @estimate_behind(early, at) <= max(@jobs[at].due - @margin, @estimate(at))
      }
    }
}

// The steps that `usual_step` may choose.
spec fn is_allowed(queue: Queue, step: Step) -> Bool {
  match step {
    :load(job, paper) => is_first(queue, job)
      and queue.jobs[job].part_on(queue.loaded) is none
      and paper == queue.jobs[job].paper_to_load()
    :print(job, part) => job < queue.jobs.size
      and queue.jobs[job].run(part).time > 0
      and queue.loaded == queue.jobs[job].run(part).paper
      and is_harmless(queue, job, part, queue.jobs[job].run(part).time)
  }
}

proof fn finished_jobs_take_nothing(jobs: [Job], count: Int, loaded: Paper?, change_time: Size) {
  require 0 <= count <= jobs.size and every at in 0..count { not jobs[at].has_work() }
  claim time_for(jobs, count, loaded, change_time) == 0
    and paper_after(jobs, count, loaded) == loaded

  if count > 0 {
    finished_jobs_take_nothing(jobs, count - 1, loaded, change_time)
  }
}

// Loading the first job's paper is the change that its estimate had allowed for.
proof fn loading_saves_a_change(queue: Queue, paper: Paper, job: Size, count: Int) {
  require is_allowed(queue, :load(job, paper)) and job < count <= queue.jobs.size
  claim paper_after(queue.jobs, count, paper) == paper_after(queue.jobs, count, queue.loaded)
  claim time_for(queue.jobs, count, paper, queue.change_time) + queue.change_time
    == time_for(queue.jobs, count, queue.loaded, queue.change_time)

  if count == job + 1 {
    finished_jobs_take_nothing(queue.jobs, job, paper, queue.change_time)
    finished_jobs_take_nothing(queue.jobs, job, queue.loaded, queue.change_time)
  } else {
    loading_saves_a_change(queue, paper, job, count - 1)
  }
}

proof fn loading_keeps_promises(before: Queue, after: Queue, job: Size) {
  require job < before.jobs.size
    and is_allowed(before, :load(job, before.jobs[job].paper_to_load()))
  require after.jobs == before.jobs and after.change_time == before.change_time
  require after.loaded == before.jobs[job].paper_to_load()
    and after.now == before.now + before.change_time
  claim keeps_promises(before, after)

  prove every at in job..before.jobs.size { after.estimate(at) == before.estimate(at) } by {
    loading_saves_a_change(before, before.jobs[job].paper_to_load(), job, at + 1)
  }
}

// Printing leaves the work ahead of a job as it was. It only shortens the work from that job on, as
// long as the papers are used in the same order: if the job is first, or some of the part is left.
proof fn printing_shortens(
  before: Queue,
  after: Queue,
  job: Size,
  part: Part,
  time: Size,
  count: Int,
) {
  require is_after_print(before, after, job, part, time) and 0 <= count <= before.jobs.size
  require count <= job
    or time < before.jobs[job].run(part).time
    or (is_first(before, job) and before.loaded == before.jobs[job].run(part).paper)
  claim paper_after(after.jobs, count, before.loaded)
    == paper_after(before.jobs, count, before.loaded)
  claim time_for(after.jobs, count, before.loaded, before.change_time)
      + (if count > job { time } else { 0 })
    == time_for(before.jobs, count, before.loaded, before.change_time)

  if count > 0 { printing_shortens(before, after, job, part, time, count - 1) }
  if is_first(before, job) {
    finished_jobs_take_nothing(before.jobs, job, before.loaded, before.change_time)
  }
}

proof fn first_job_keeps_promises(before: Queue, after: Queue, job: Size, part: Part, time: Size) {
  require is_after_print(before, after, job, part, time)
  require is_first(before, job) and before.loaded == before.jobs[job].run(part).paper
  claim keeps_promises(before, after)

  prove every at in job..before.jobs.size { after.estimate(at) == before.estimate(at) } by {
    printing_shortens(before, after, job, part, time, at + 1)
  }
}

proof fn first_job_is_harmless(queue: Queue, job: Size, part: Part) {
  require is_first(queue, job) and queue.loaded == queue.jobs[job].run(part).paper
  claim is_harmless(queue, job, part, queue.jobs[job].run(part).time)

  prove every after: Queue {
    if after.now >= queue.now and is_after_print(queue, after, job, part, after.now - queue.now) {
      keeps_promises(queue, after)
    }
  } by {
    first_job_keeps_promises(queue, after, job, part, after.now - queue.now)
  }
}

// `whole` is the queue after the part is printed for `most`. Printing less delays the jobs ahead by
// less, and makes no difference to the others.
proof fn part_keeps_promises(
  before: Queue,
  after: Queue,
  whole: Queue,
  job: Size,
  part: Part,
  time: Size,
  most: Size,
) {
  require is_after_print(before, after, job, part, time) and time <= most
  require is_after_print(before, whole, job, part, most)
  require keeps_promises(before, whole)
  claim keeps_promises(before, after)

  if time < most {
    prove every at in job..before.jobs.size { after.estimate(at) == before.estimate(at) } by {
      printing_shortens(before, after, job, part, time, at + 1)
    }

    prove every at in 0..job { after.estimate(at) <= whole.estimate(at) } by {
      printing_shortens(before, after, job, part, time, at + 1)
      printing_shortens(before, whole, job, part, most, at + 1)
    }
  }
}

proof fn part_is_as_harmless_as_whole(
  queue: Queue,
  whole: Queue,
  job: Size,
  part: Part,
  most: Size,
) {
  require is_after_print(queue, whole, job, part, most) and keeps_promises(queue, whole)
  claim is_harmless(queue, job, part, most)

  prove every after: Queue {
    time = after.now - queue.now
    if 0 <= time <= most and is_after_print(queue, after, job, part, time) {
      keeps_promises(queue, after)
    }
  } by {
    part_keeps_promises(queue, after, whole, job, part, after.now - queue.now, most)
  }
}
