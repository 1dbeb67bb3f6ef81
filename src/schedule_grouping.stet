// Saves a change of paper by bringing later work forward, where the booklets that it delays can
// spare the time.
part of schedule

// A queue, and when each of its jobs would be ready if they were printed in order.
type Baseline { queue: read Queue, estimates: List<Int> }
  claim @estimates.size == @queue.jobs.size
  claim every at in 0..@queue.jobs.size { @estimates[at] == @queue.estimate(at) }

fn Baseline.new(queue: Queue) -> Baseline { Baseline { queue, estimates: queue.times_in_order() } }

// The work has to fit both as things stand, and were every draft approved now.
fn Queue.step_out_of_turn(self) -> Step? {
  claim if result is some(step) { is_allowed(self, step) and leaves_room_for_runs(self, step) }

  if not @has_drafts() { return @first_part_that_fits([Baseline(self)]) }
  approved = @with_runs()
  @first_part_that_fits([Baseline(self), Baseline(approved)])
}

// Returns the first later part that's on the loaded paper, and that every baseline has time for.
// The whole part has to fit, since printing some of it would save no change.
fn Queue.first_part_that_fits(self, baselines: [Baseline]) -> Step? {
  claim if result is some(step) {
    step is :print(job, part)
      and job < @jobs.size
      and @jobs[job].part_on(@loaded) == part
      and every baseline in baselines {
        is_harmless(baseline.queue, job, part, @jobs[job].run(part).time)
      }
  }

  var spare = Int.max_value()
  for job in 1..@jobs.size {
    // The least that any job ahead can spare rules most parts out, without the slower check.
    for baseline in baselines { spare = min(spare, baseline.spare_time(job - 1)) }

    part = @jobs[job].part_on(@loaded) else continue
    time = @jobs[job].run(part).time
    if time <= spare and baselines.all(baseline => baseline.can_print_early(job, part, time)) {
      return :print(job, part)
    }
  }

  none
}

fn Baseline.latest_allowed(self, job: Size) -> Int { @queue.latest_allowed(job, @estimates[job]) }

fn Baseline.spare_time(self, job: Size) -> Int { @latest_allowed(job) - @estimates[job] }

// Whether this part can be printed for `time` now. The jobs are judged as if they were then printed
// in order, so no promise depends on a later shortcut.
fn Baseline.can_print_early(self, early: Size, part: Part, time: Size) -> Bool {
  claim if result { is_harmless(@queue, early, part, time) }

  whole = @queue.after_printing(early, part, time)
  for at, ready in whole.times_in_order() {
    if ready > @latest_allowed(at) { return false }
  }

  proof part_is_as_harmless_as_whole(@queue, whole, early, part, time)
  true
}
