// The spool's folder: what outlasts a crash, and what a damaged or full disk does.
import server/scenarios {
  kill, main_host, power_loss, read_file, remove_file, run_command, set_disk_fault, start_command,
  wait, write_file,
}
import /src/layout
import ./helpers {
  page_file, print_moore, refusal, serve_command, sheets_sent, staff, start_daemon, start_moore,
  submit, to_throw_away, with_machine,
}

with scenarios

fn leave_room(bytes: Int) {
  main_host().edit_disk(disk => { disk.free_bytes = bytes })
}

// Makes four page files of 10,000 bytes each, and returns their names.
fn write_scans() -> Text {
  for number in 1..=4 { write_file("scan{number}", "{number}".repeat(10_000)) }
  "scan1 scan2 scan3 scan4"
}

fn pages_on_disk() -> Set<Text> {
  files = main_host().edit_disk(disk => disk.files.keys())
  Set.of(files.filter(file => file.starts_with("spool/pages/")))
}

test "each kind of request that was acknowledged survives a power cut" {
  with_machine(() => {
    _ = start_daemon()
    print_moore()
    _ = staff("pause")
    _ = staff(submit("young", "12:00", 1, "p1 p2 p3 p9"))
    _ = staff("resume")
    wait(1m)
    _ = staff("correct young --page 1 p10 --cover blue")
    command = each(
      submit("adams", "13:00", 3, "p11 p12 p1 p2"),
      "correct moore --page 3 p11 --copies 4 --service '2027-03-01 13:00'",
      "rename young lee",
      "cancel moore",
      "collect moore",
      "spoiled moore --page 3 --count 2",
      "discarded 1",
      "load cream",
      "pause",
    )
    before = staff("status")
    _ = staff(command)
    after = staff("status")
    expect after != before

    power_loss()
    _ = start_daemon()
    expect staff("status") == after
  })
}

test "a correction's pages survive a power cut, and so does each sheet that was counted" {
  with_machine(() => {
    _ = start_daemon()
    _ = staff(submit("moore", "11:00", 1))
    _ = staff("correct moore --page 3 p10 p9 p2 p3 p4 p5 p6 p7 p8")
    for paper in ["white", "ivory"] {
      power_loss()
      _ = start_daemon()
      _ = staff("load {paper}")
      wait(1m)
    }

    power_loss()
    _ = start_daemon()
    expect staff("status").contains("2/2     complete")
    expect sheets_sent() == ["6|10|4|5", "8|9|2|7"]
  })
}

test "whatever fails, what was acknowledged is kept, and each sheet sent is accounted for" {
  set_time_limit(120s)
  with_machine(() => {
    _ = start_daemon()
    _ = staff("load white")
    (was_submitted, was_corrected) = simulate(() => {
      submitted = run_command(submit("moore", "11:00", 2))
      corrected = run_command("correct moore --page 1 p9")
      wait(25s)
      (submitted.exit_code == 0, corrected.exit_code == 0)
    })

    power_loss()
    _ = start_daemon()
    shown = run_command("show moore")
    if shown.exit_code != 0 {
      expect not was_submitted and sheets_sent().is_empty()
      return
    }

    // A sheet may be listed that never reached the printer, but none can reach it unlisted.
    is_listed = shown.stdout.contains("1: the copy of sheet 2")
    if is_listed { _ = staff("discarded 1") }
    _ = staff("resume")
    _ = staff("load white")
    wait(30s)
    _ = staff("load ivory")
    wait(30s)
    expect staff("status").contains("4/4     complete")

    insides = sheets_sent().count(sheet => sheet == "6|3|4|5")
    expect insides == 2 or (is_listed and insides == 3)
    covers = copy sheets_sent()[insides..]
    expect covers == ["8|9|2|7", "8|9|2|7"]
      or (not was_corrected and covers == ["8|1|2|7", "8|1|2|7"])
  })
}

test "a change that can't be saved is never acknowledged" {
  with_machine(() => {
    process = start_daemon()
    set_disk_fault(:full)
    ran = run_command("load ivory")
    expect ran.exit_code == 3 and ran.stderr.contains("check the status")
    expect process.wait_for_exit(5s) == 3
  })
}

test "the daemon won't start on a folder that's in use, or on a damaged state" {
  with_machine(() => {
    _ = start_daemon()
    expect run_command("--socket other {serve_command}").stderr.contains("another daemon is using")

    kill()
    damaged = each("\{", "")
    write_file("spool/state.json", damaged)
    ran = run_command(serve_command)
    expect ran.exit_code == 3 and ran.stderr.contains("is damaged")
    expect read_file("spool/state.json") == damaged
  })
}

test "a state that can't be read isn't taken for an empty one" {
  with_machine(() => {
    write_file("spool/state.json/in the way", "")
    write_file(page_file(1), "page 1")
    expect start_command(serve_command).wait_for_exit(5s) == 3
    expect read_file(page_file(1)) == "page 1"
  })
}

test "a page that was damaged in the spool is never printed" {
  with_machine(() => {
    _ = start_daemon()
    _ = staff(submit("moore", "11:00", 2))
    page = each(3..=6)
    damaged: Text? = each("page 9", "", none)
    if damaged is some(text) {
      write_file(page_file(page), text)
    } else {
      remove_file(page_file(page))
    }

    expect staff("load white").contains("copy of page {page} of moore is damaged")
    expect sheets_sent().is_empty()

    _ = staff("correct moore --page {page} p{page}")
    expect staff("resume").contains("printing sheet 2 of moore")
  })
}

test "a page that can't be read in the spool is never printed" {
  with_machine(() => {
    _ = start_daemon()
    _ = staff(submit("moore", "11:00", 2))
    remove_file(page_file(4))
    write_file("{page_file(4)}/in the way", "")
    expect staff("load white").contains("copy of page 4 of moore can't be read")
    expect sheets_sent().is_empty() and to_throw_away().is_empty()
  })
}

test "staff's own page files are kept, if the spool is put in their folder" {
  with_machine(() => {
    write_file("spool/pages/moore-1.pdf", "the only copy")
    _ = start_daemon()
    _ = staff("load white")
    expect read_file("spool/pages/moore-1.pdf") == "the only copy"
  })
}

test "whatever else is in the spool's folders is left alone, and hinders nothing" {
  with_machine(() => {
    digest = layout.digest("notes")
    name: Text = each(
      "0",
      ".hidden",
      "drafts/{digest}",
      "{digest}.pdf",
      "{digest[1..]}",
      digest.upper_ascii(),
      "x".repeat(64),
    )
    files: List<Text> = ["spool/{name}", "spool/pages/{name}"]
    for file in files { write_file(file, "notes") }

    _ = start_daemon()
    print_moore()
    _ = staff("correct moore --page 1 p9")
    power_loss()
    _ = start_daemon()
    _ = staff("cancel moore")
    expect files.all(file => read_file(file) == "notes")
    for page in 1..=9 { expect read_file(page_file(page)) is none }
  })
}

test "a booklet that's refused for lack of room doesn't stop the others from being printed" {
  with_machine(() => {
    _ = start_daemon()
    start_moore()
    scans = write_scans()
    leave_room(30_100)
    expect refusal(submit("young", "12:00", 1, scans)).contains("the pages can't be saved")
    wait(1m)
    expect staff("status").contains("2/4")
  })
}

test "however little room there is, a request that isn't carried out leaves no pages behind" {
  with_machine(() => {
    process = start_daemon()
    start_moore()
    scans = write_scans()
    before = pages_on_disk()

    // With the most room, the pages fit and the state doesn't, which ends the daemon.
    (room, exit_code) = each((5000, 1), (10_000, 1), (39_999, 1), (40_000, 3))
    leave_room(room)
    command = each(submit("young", "12:00", 1, scans), "correct moore {scans}")
    expect run_command(command).exit_code == exit_code
    if exit_code == 3 {
      expect process.wait_for_exit(5s) == 3
      _ = start_daemon()
    }

    expect pages_on_disk() == before
    _ = staff("pause")
  })
}

test "whatever fails, the next run keeps just the pages of the booklets that it has" {
  set_time_limit(120s)
  with_machine(() => {
    _ = start_daemon()
    _ = staff(submit("moore", "11:00", 1, "p1 p2 p3 p4"))
    simulate(() => {
      _ = run_command("correct moore p1 p2 p3 p4 p5 p6 p7 p9 --page 1 p8")
    })

    // The second round is after a power cut, which can bring back what was removed.
    kill()
    for _ in 0..2 {
      _ = start_daemon()
      (first, count) = if staff("status").contains("0/2") { (2, 8) } else { (1, 4) }
      expect pages_on_disk() == Set.of(List.filled_by(count, at => page_file(first + at)))
      power_loss()
    }
  })
}
