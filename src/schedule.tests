// A job with 10 of printing on an ivory cover, and 20 on white inside sheets.
fn usual(due: Int) -> Job {
  Job { due, cover: Run { paper: "ivory", time: 10 }, inside: Run { paper: "white", time: 20 } }
}

fn queue(loaded: Paper?, jobs: List<Job>) -> Queue {
  Queue { jobs, now: 0, loaded, change_time: 100 }
}

test "a booklet begins with the paper that's loaded, or else with its cover" {
  expect queue("white", [usual(0)]).forecast() == Forecast { ready: [130], papers: ["ivory"] }
  expect queue("ivory", [usual(0)]).forecast() == Forecast { ready: [130], papers: ["white"] }
  expect queue(each(none, "blue"), [usual(0)]).forecast()
    == Forecast { ready: [230], papers: ["ivory", "white"] }
}

test "booklets with no time to spare are printed whole, one after another" {
  expect queue("white", [usual(130), usual(260), usual(390)]).forecast()
    == Forecast { ready: [130, 260, 390], papers: ["ivory", "white", "ivory"] }
}

test "there's no step when there's nothing to print" {
  nothing = Run { paper: "ivory", time: 0 }
  expect queue("white", []).next_step() is none
  expect queue("white", [Job { due: 0, cover: nothing, inside: nothing }]).next_step() is none
}
