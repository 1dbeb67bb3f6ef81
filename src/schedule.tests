// A job with 10 of printing on an ivory cover, and 20 on white inside sheets.
fn usual(due: Int) -> Job {
  Job { due, cover: Run { paper: "ivory", time: 10 }, inside: Run { paper: "white", time: 20 } }
}

fn queue(loaded: Paper?, jobs: List<Job>) -> Queue {
  Queue { jobs, now: 0, loaded, change_time: 100 }
}

test "a booklet begins with the paper that's loaded, or else with its cover" {
  expect queue("white", [usual(0)]).forecast() == Forecast { ready: [130], papers: ["ivory"] }
  expect queue("ivory", [usual(0)]).forecast() == Forecast { ready: [130], papers: ["white"] }
  expect queue(each(none, "blue"), [usual(0)]).forecast()
    == Forecast { ready: [230], papers: ["ivory", "white"] }
}

test "booklets with no time to spare are printed whole, one after another" {
  expect queue("white", [usual(130), usual(260), usual(390)]).forecast()
    == Forecast { ready: [130, 260, 390], papers: ["ivory", "white", "ivory"] }
}

test "there's no step when there's nothing to print" {
  nothing = Run { paper: "ivory", time: 0 }
  expect queue("white", []).next_step() is none
  expect queue("white", [Job { due: 0, cover: nothing, inside: nothing }]).next_step() is none
}

test "with time to spare, all of the work on one paper is done together" {
  expect queue("white", [usual(999), usual(999), usual(999)]).forecast()
    == Forecast { ready: [170, 180, 190], papers: ["ivory"] }
}

test "work is only brought forward if the booklet ahead is still on time, to the millisecond" {
  expect queue("white", [usual(150), usual(999)]).forecast()
    == Forecast { ready: [150, 160], papers: ["ivory"] }
  expect queue("white", [usual(149), usual(999)]).forecast()
    == Forecast { ready: [130, 260], papers: ["ivory", "white"] }
}

test "a booklet that's late already isn't made later" {
  expect queue("white", [usual(-5), usual(999)]).forecast().ready == [130, 260]
}

test "a short run goes ahead where a long one can't" {
  long = Job { ..usual(9999), inside: Run { paper: "white", time: 500 } }
  expect queue("white", [usual(150), long, usual(9999)]).forecast().ready == [150, 770, 170]
}

test "a booklet that's finished holds nothing up, however long ago it was due" {
  nothing = Run { paper: "ivory", time: 0 }
  finished = Job { due: -999, cover: nothing, inside: nothing }
  expect queue("white", [finished, usual(999), usual(999)]).forecast().papers == ["ivory"]
}
