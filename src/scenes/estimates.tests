// The order of the work and its estimates: what's brought forward, and what's late or at risk.
import exec { Script }
import server/scenarios { becomes_true, power_loss, wait }
import ./helpers {
  print_after, print_moore, print_moores_proof, refusal, row_of, sheets_sent, staff, start_daemon,
  start_on_white, submit, tomorrow, twelve_pages, with_machine,
}

with scenarios

// With white loaded, moore needs 13 minutes for ivory today, and young needs white for tomorrow.
// Returns the status as the printing begins.
fn start_rivals(options: Str, service: Str, young_copies: Int) -> Text {
  Exec.register("press", Script { steps: [:sleep(60s), :stdout("printed\n")] })
  _ = start_daemon("--sheet-time 60s --change-time 180s --folding-time 0s {options}")
  _ = staff("pause")
  _ = staff("load white")
  _ = staff(submit("moore", service, 10, "p1 p2 p3 p4"))
  _ = staff(submit("young", "09:00", young_copies, "p5 p6 p7 p8", cover: "white", day: tomorrow))
  staff("resume")
}

// moore's proof is ready and white is loaded. moore and adams need ivory today, and young needs
// white for tomorrow. Returns the status.
fn start_behind_a_draft(moores_service: Str, young_copies: Int) -> Text {
  start_on_white()
  print_after(submit("moore", moores_service, 30, "p1 p2 p3 p4", is_draft: true))
  print_after("load ivory")
  for command in ["pause", "load white", submit("adams", "11:10", 40, "p5 p6 p7 p8")] {
    _ = staff(command)
  }

  staff(submit("young", "09:00", young_copies, "p9 p10 p11 p12", cover: "white", day: tomorrow))
}

test "booklets are listed by service time, then as they came, even after a power cut" {
  with_machine(() => {
    _ = start_daemon()
    _ = staff(submit("young", "15:00", 30))
    _ = staff(submit("adams", "15:00", 20, "p1 p2 p3 p4"))
    _ = staff(submit("moore", "09:35", 10))
    power_loss()
    _ = start_daemon()
    expect staff("status") == """
      Printer: waiting for you to load ivory, for moore
      Paper: not known
      Papers to load: ivory, then white, then ivory

      Booklet  Service           Copies  Sheets  State
      moore    2027-03-01 09:35  10      0/20    LATE, expected 2027-03-01 09:09
      young    2027-03-01 15:00  30      0/60    on time, expected 2027-03-01 09:22
      adams    2027-03-01 15:00  20      0/20    on time, expected 2027-03-01 09:25

      """
  })
}

test "booklets with the same service time keep their order when another leaves" {
  with_machine(() => {
    _ = start_daemon()
    print_moore()
    _ = staff("pause")
    for name in ["young", "adams", "clark"] { _ = staff(submit(name, "12:00", 1)) }
    _ = staff("correct young --page 1 p9")
    rows = staff(each("cancel moore", "collect moore"))
      .lines()
      .filter(line => line.contains("12:00"))
      .map(row => "{row[..5]}")
    expect rows == ["young", "adams", "clark"]
  })
}

test "a booklet whose service is moved takes its new place in the order" {
  with_machine(() => {
    _ = start_daemon()
    _ = staff(submit("moore", "11:00", 2))
    _ = staff(submit("young", "12:00", 2))
    _ = staff("correct young --service '2027-03-01 10:00'")
    expect staff("load white").contains("printing sheet 2 of young")
  })
}

test "the estimates use the operator's timings, or else the usual ones" {
  with_machine(() => {
    // There are 30 sheets to print, and two papers to load.
    (options, expected) = each(
      ("", "on time, expected 2027-03-01 09:11"),
      ("--sheet-time 20s", "LATE, expected 2027-03-01 09:16"),
      ("--change-time 1m", "on time, expected 2027-03-01 09:07"),
      ("--folding-time 31m", "LATE, expected 2027-03-01 09:11"),
      ("--sheet-time 1m --change-time 4m --folding-time 2m", "on time, expected 2027-03-01 09:38"),
    )
    _ = start_daemon(options)
    expect staff(submit("moore", "09:41:30", 10, twelve_pages)).contains("0/30    {expected}\n")
  })
}

test "a later booklet's inside is printed before the paper is changed, if there's time" {
  with_machine(() => {
    (options, margin) = each(("--margin 0s", 0), ("", 10))
    _ = start_daemon(options)

    // In order, moore is ready at 09:03:40, and young's inside would add a minute to that.
    (minute, expected_sheets) = each((35, 8), (34, 2))
    _ = staff(submit("moore", "09:{minute + margin}", 2))
    _ = staff(submit("young", "15:00", 6))
    expect not staff("load white").contains("LATE")
    expect becomes_true(5m, () => staff("status").contains("load ivory, for moore"))
    expect sheets_sent().size == expected_sheets
  })
}

test "what's brought forward depends on the operator's timings too" {
  with_machine(() => {
    // With the usual ones, there's time for young's inside before moore's cover.
    _ = start_daemon(
      each("--sheet-time 20s", "--change-time 4m", "--folding-time 31m", "--margin 11m")
    )
    _ = staff(submit("moore", "09:45", 2))
    _ = staff(submit("young", "15:00", 6))
    _ = staff("load white")
    expect becomes_true(5m, () => staff("status").contains("load ivory, for moore"))
    expect sheets_sent().size == 2
  })
}

test "tomorrow's booklet doesn't make today's show as late during a change of paper" {
  with_machine(() => {
    _ = start_rivals("", "09:34", 20)
    while not staff("status").contains("load ivory, for moore") { wait(1m) }
    wait(2m)
    expect not staff("status").contains("LATE")
  })
}

test "the margin decides what's brought forward, and not what's late" {
  with_machine(() => {
    (asks, prints) = ("waiting for you to load ivory, for moore", "printing sheet 1 of young")
    (options, service, young_copies, activity, moore, young) = each(
      ("", "09:40", 20, asks, "09:13", "09:36"),
      ("--margin 0s", "09:40", 20, prints, "09:33", "09:20"),
      ("", "09:40", 15, prints, "09:28", "09:15"),
      ("", "09:15", 15, asks, "09:13", "09:31"),
      ("--margin 240h", "23:00", 15, asks, "09:13", "09:31"),
    )
    status = start_rivals(options, service, young_copies)
    expect status.starts_with("Printer: {activity}\n")
    expect status.contains("0/10    on time, expected 2027-03-01 {moore}\n")
    expect status.contains("0/{young_copies}    on time, expected 2027-03-01 {young}\n")
  })
}

test "a proof jumps the queue if the booklet ahead keeps its margin" {
  with_machine(() => {
    start_on_white()
    (service, sheet, papers, moore, young) = each(
      ("10:00", "2 of moore", "ivory, then white", "09:05", "09:38"),
      ("09:45", "1 of young", "ivory", "09:35", "09:30"),
    )
    for command in [
      "pause",
      submit("young", service, 30, "p9 p10 p11 p12", cover: "white"),
      submit("moore", "14:00", 20, is_draft: true),
    ] {
      _ = staff(command)
    }

    status = staff("resume")
    expect status.contains("printing sheet {sheet}\n") and status.contains("to load: {papers}\n")
    expect status.contains("proof 1 expected 2027-03-01 {moore}")
    expect status.contains("on time, expected 2027-03-01 {young}")
  })
}

test "tomorrow's booklet doesn't take the time that a draft's run will need" {
  with_machine(() => {
    expect start_behind_a_draft("11:12", 70).contains("Papers to load: ivory, then white\n")
    expect row_of("adams") == "40 0/40 on time, expected 09:43"
    expect row_of("young").ends_with("on time, expected 10:56")
    expect row_of("moore") == "30 1/31 proof 1 ready, approve by 10:26"
    expect staff("resume").contains("waiting for you to load ivory, for adams")

    _ = staff("cancel moore")
    expect row_of("young").ends_with("expected 10:10") and row_of("adams").ends_with("10:53")
  })
}

test "work is still brought forward if it leaves every margin, with the drafts' runs or without" {
  with_machine(() => {
    (moores_service, young_copies, adams, young) = each(
      ("11:12", 45, "10:28", "09:45"),
      ("11:12", 55, "09:43", "10:41"),
      ("10:40", 55, "09:43", "10:41"),
      // This draft is overdue, so its run can spare no time at all.
      ("09:20", 1, "09:43", "09:47"),
    )
    _ = start_behind_a_draft(moores_service, young_copies)
    expect row_of("adams").ends_with("expected {adams}")
    expect row_of("young").ends_with("expected {young}")
  })
}

test "a draft's time to approve by leaves room for the next draft's run" {
  with_machine(() => {
    start_on_white()
    print_after(submit("moore", "14:00", 20, is_draft: true))
    for command in [submit("adams", "14:20", 20, is_draft: true), "load ivory", "load white"] {
      print_after(command)
    }

    expect row_of("adams") == "20 2/42 proof 2 ready, approve by 13:24"
    expect row_of("moore") == "20 2/42 proof 1 ready, approve by 12:38"
    expect refusal("approve moore 2").contains("which is proof 1")
    _ = staff("approve adams 2")
    expect row_of("moore") == "20 2/42 proof 1 ready, approve by 13:04"
  })
}

test "the status warns of what a draft's run puts at risk, and an overdue draft still waits" {
  with_machine(() => {
    start_on_white()
    print_moores_proof()
    for command in [
      "pause",
      "correct moore --service '2027-03-01 10:10'",
      submit("young", "10:15", 40, "p9 p10 p11 p12", cover: "white"),
    ] {
      _ = staff(command)
    }

    expect row_of("moore") == "20 2/42 proof 1 ready, approve by 09:14"
    expect row_of("young") == "40 0/40 AT RISK, expected 09:43"
    _ = staff("correct moore --service '2027-03-01 09:50'")
    expect row_of("moore") == "20 2/42 AT RISK, proof 1 ready, approve by 08:54"

    _ = staff("approve moore 1")
    expect row_of("moore") == "20 0/40 on time, expected 09:43"
    expect row_of("young") == "40 0/40 LATE, expected 10:23"
  })
}

test "a draft is at risk if its proof is expected after its time to approve by" {
  with_machine(() => {
    start_on_white()
    (service, state) = each(
      ("10:50", "AT RISK, proof 1 expected 10:05, approve by 09:54"),
      ("11:05", "proof 1 expected 10:05, approve by 10:09"),
    )
    for command in [
      "pause",
      submit("young", "10:05", 60, "p9 p10 p11 p12", cover: "white"),
      submit("moore", service, 20, is_draft: true),
    ] {
      _ = staff(command)
    }

    expect row_of("moore") == "20 0/42 {state}"
    expect row_of("young") == "60 0/60 on time, expected 10:00"
  })
}
