// These tests run the real daemon and the real client on a simulated machine.
import net
import tasks
import server/scenarios {
  kill, main_host, power_loss, read_file, remove_file, run_command, set_disk_fault, start_command,
  wait, write_file,
}
import ./layout
import ./scenes/helpers {
  from_correction, page_file, print_after, print_moore, refusal, row_of, serve_command, sheets_sent,
  staff, start_daemon, start_moore, start_on_white, submit, to_throw_away, with_machine,
}

with scenarios

test "a command says so if the daemon isn't running, or its arguments are wrong" {
  with_machine(() => {
    ran = run_command("status")
    expect ran.exit_code == 3 and ran.stderr.starts_with("booklets: can't reach the daemon")
    expect run_command("load ''").exit_code == 2
  })
}

test "a change that can't be saved is never acknowledged" {
  with_machine(() => {
    process = start_daemon()
    set_disk_fault(:full)
    ran = run_command("load ivory")
    expect ran.exit_code == 3 and ran.stderr.contains("check the status")
    expect process.wait_for_exit(5s) == 3
  })
}

test "the daemon won't start on a folder that's in use, or on a damaged state" {
  with_machine(() => {
    _ = start_daemon()
    expect run_command("--socket other {serve_command}").stderr.contains("another daemon is using")

    kill()
    damaged = each("\{", "")
    write_file("spool/state.json", damaged)
    ran = run_command(serve_command)
    expect ran.exit_code == 3 and ran.stderr.contains("is damaged")
    expect read_file("spool/state.json") == damaged
  })
}

test "a page that was damaged in the spool is never printed" {
  with_machine(() => {
    _ = start_daemon()
    _ = staff(submit("moore", "11:00", 2))
    page = each(3..=6)
    damaged: Text? = each("page 9", "", none)
    if damaged is some(text) {
      write_file(page_file(page), text)
    } else {
      remove_file(page_file(page))
    }

    expect staff("load white").contains("copy of page {page} of moore is damaged")
    expect sheets_sent().is_empty()

    _ = staff("correct moore --page {page} p{page}")
    expect staff("resume").contains("printing sheet 2 of moore")
  })
}

test "staff who all act at once each get their own answer" {
  with_machine(() => {
    _ = start_daemon()
    names: [Str] = ["moore", "young", "moore", "adams"]
    codes = simulate(only: [], () => {
      tasks.map(names, name => run_command(submit(name, "11:00", 2)).exit_code)
    })

    expect codes[1] == 0 and codes[3] == 0 and [codes[0], codes[2]].sorted() == [0, 1]
    expect staff("status").count("0/4") == 3
  })
}

test "whatever fails, what was acknowledged is kept, and each sheet sent is accounted for" {
  set_time_limit(120s)
  with_machine(() => {
    _ = start_daemon()
    _ = staff("load white")
    (was_submitted, was_corrected) = simulate(() => {
      submitted = run_command(submit("moore", "11:00", 2))
      corrected = run_command("correct moore --page 1 p9")
      wait(25s)
      (submitted.exit_code == 0, corrected.exit_code == 0)
    })

    power_loss()
    _ = start_daemon()
    shown = run_command("show moore")
    if shown.exit_code != 0 {
      expect not was_submitted and sheets_sent().is_empty()
      return
    }

    // A sheet may be listed that never reached the printer, but none can reach it unlisted.
    is_listed = shown.stdout.contains("1: the copy of sheet 2")
    if is_listed { _ = staff("discarded 1") }
    _ = staff("resume")
    _ = staff("load white")
    wait(30s)
    _ = staff("load ivory")
    wait(30s)
    expect staff("status").contains("4/4     complete")

    insides = sheets_sent().count(sheet => sheet == "6|3|4|5")
    expect insides == 2 or (is_listed and insides == 3)
    covers = copy sheets_sent()[insides..]
    expect covers == ["8|9|2|7", "8|9|2|7"]
      or (not was_corrected and covers == ["8|1|2|7", "8|1|2|7"])
  })
}

test "each kind of request that was acknowledged survives a power cut" {
  with_machine(() => {
    _ = start_daemon()
    print_moore()
    _ = staff("pause")
    _ = staff(submit("young", "12:00", 1, "p1 p2 p3 p9"))
    _ = staff("resume")
    wait(1m)
    _ = staff("correct young --page 1 p10 --cover blue")
    command = each(
      submit("adams", "13:00", 3, "p11 p12 p1 p2"),
      "correct moore --page 3 p11 --copies 4 --service '2027-03-01 13:00'",
      "rename young lee",
      "cancel moore",
      "collect moore",
      "spoiled moore --page 3 --count 2",
      "discarded 1",
      "load cream",
      "pause",
    )
    before = staff("status")
    _ = staff(command)
    after = staff("status")
    expect after != before

    power_loss()
    _ = start_daemon()
    expect staff("status") == after
  })
}

test "a correction's pages survive a power cut, and so does each sheet that was counted" {
  with_machine(() => {
    _ = start_daemon()
    _ = staff(submit("moore", "11:00", 1))
    _ = staff("correct moore --page 3 p10 p9 p2 p3 p4 p5 p6 p7 p8")
    for paper in ["white", "ivory"] {
      power_loss()
      _ = start_daemon()
      _ = staff("load {paper}")
      wait(1m)
    }

    power_loss()
    _ = start_daemon()
    expect staff("status").contains("2/2     complete")
    expect sheets_sent() == ["6|10|4|5", "8|9|2|7"]
  })
}

test "a state that can't be read isn't taken for an empty one" {
  with_machine(() => {
    write_file("spool/state.json/in the way", "")
    write_file(page_file(1), "page 1")
    expect start_command(serve_command).wait_for_exit(5s) == 3
    expect read_file(page_file(1)) == "page 1"
  })
}

test "a page that can't be read in the spool is never printed" {
  with_machine(() => {
    _ = start_daemon()
    _ = staff(submit("moore", "11:00", 2))
    remove_file(page_file(4))
    write_file("{page_file(4)}/in the way", "")
    expect staff("load white").contains("copy of page 4 of moore can't be read")
    expect sheets_sent().is_empty() and to_throw_away().is_empty()
  })
}

test "--socket is used in place of BOOKLETS_SOCKET" {
  with_machine(() => {
    _ = start_daemon()
    expect run_command("--socket other load ivory").exit_code == 3
    expect staff("BOOKLETS_SOCKET=other --socket socket status").contains("Paper: not known")
  })
}

test "staff's own page files are kept, if the spool is put in their folder" {
  with_machine(() => {
    write_file("spool/pages/moore-1.pdf", "the only copy")
    _ = start_daemon()
    _ = staff("load white")
    expect read_file("spool/pages/moore-1.pdf") == "the only copy"
  })
}

test "whatever else is in the spool's folders is left alone, and hinders nothing" {
  with_machine(() => {
    digest = layout.digest("notes")
    name: Text = each(
      "0",
      ".hidden",
      "drafts/{digest}",
      "{digest}.pdf",
      "{digest[1..]}",
      digest.upper_ascii(),
      "x".repeat(64),
    )
    files: List<Text> = ["spool/{name}", "spool/pages/{name}"]
    for file in files { write_file(file, "notes") }

    _ = start_daemon()
    print_moore()
    _ = staff("correct moore --page 1 p9")
    power_loss()
    _ = start_daemon()
    _ = staff("cancel moore")
    expect files.all(file => read_file(file) == "notes")
    for page in 1..=9 { expect read_file(page_file(page)) is none }
  })
}

fn leave_room(bytes: Int) {
  main_host().edit_disk(disk => { disk.free_bytes = bytes })
}

// Makes four page files of 10,000 bytes each, and returns their names.
fn write_scans() -> Text {
  for number in 1..=4 { write_file("scan{number}", "{number}".repeat(10_000)) }
  "scan1 scan2 scan3 scan4"
}

test "a booklet that's refused for lack of room doesn't stop the others from being printed" {
  with_machine(() => {
    _ = start_daemon()
    start_moore()
    scans = write_scans()
    leave_room(30_100)
    expect refusal(submit("young", "12:00", 1, scans)).contains("the pages can't be saved")
    wait(1m)
    expect staff("status").contains("2/4")
  })
}

fn pages_on_disk() -> Set<Text> {
  files = main_host().edit_disk(disk => disk.files.keys())
  Set.of(files.filter(file => file.starts_with("spool/pages/")))
}

test "however little room there is, a request that isn't carried out leaves no pages behind" {
  with_machine(() => {
    process = start_daemon()
    start_moore()
    scans = write_scans()
    before = pages_on_disk()

    // With the most room, the pages fit and the state doesn't, which ends the daemon.
    (room, exit_code) = each((5000, 1), (10_000, 1), (39_999, 1), (40_000, 3))
    leave_room(room)
    command = each(submit("young", "12:00", 1, scans), "correct moore {scans}")
    expect run_command(command).exit_code == exit_code
    if exit_code == 3 {
      expect process.wait_for_exit(5s) == 3
      _ = start_daemon()
    }

    expect pages_on_disk() == before
    _ = staff("pause")
  })
}

test "whatever fails, the next run keeps just the pages of the booklets that it has" {
  set_time_limit(120s)
  with_machine(() => {
    _ = start_daemon()
    _ = staff(submit("moore", "11:00", 1, "p1 p2 p3 p4"))
    simulate(() => {
      _ = run_command("correct moore p1 p2 p3 p4 p5 p6 p7 p9 --page 1 p8")
    })

    // The second round is after a power cut, which can bring back what was removed.
    kill()
    for _ in 0..2 {
      _ = start_daemon()
      (first, count) = if staff("status").contains("0/2") { (2, 8) } else { (1, 4) }
      expect pages_on_disk() == Set.of(List.filled_by(count, at => page_file(first + at)))
      power_loss()
    }
  })
}

test "the margin is from 0s to 240h" {
  with_machine(() => {
    expect run_command("{serve_command} --margin={each("-1s", "864001s", "soon")}").exit_code == 2
  })
}

// This was saved when only A to Z were put in lower case, and a page could be empty.
const old_state = [
  `{"booklets":{"moore":{"service":"2027-03-01T11:00:00.000Z","copies":3,`,
  `"design":{"cover_paper":"crÈme","inside_paper":"white","pages":[ONE,EMPTY,ONE,ONE]},`,
  `"piles":[[{"paper":"crÈme","pages":[ONE,ONE,EMPTY,ONE]},1]]}},`,
  `"paper":"crÈme","is_changing_paper":false,`,
  `"feeding":{"name":"moore","sheet":{"paper":"crÈme","pages":[ONE,ONE,EMPTY,ONE]},`,
  `"position":0,"page_count":4},"is_feed_in_doubt":false,`,
  `"discards":[{"number":1,"placed":{"name":"moore",`,
  `"sheet":{"paper":"crÈme","pages":[ONE,ONE,ONE,ONE]},"position":0,"page_count":4},`,
  `"count":1,"reason":"outdated","listed_at":"2027-03-01T08:29:55.920029Z"}],"last_discard":1}`,
].join("")

fn write_old_spool(state: Str = old_state) {
  var saved = "{state}"
  for (word, page) in [("ONE", "page 1"), ("EMPTY", "")] {
    write_file("spool/pages/{layout.digest(page)}", page)
    saved = saved.replace(word, "\"{layout.digest(page)}\"")
  }

  write_file("spool/state.json", saved)
}

test "an old spool keeps its counts and its list, with an empty page and a paper named crÈme" {
  with_machine(() => {
    write_old_spool()
    _ = start_daemon()
    shown = staff(each("show moore", "correct moore --copies 3", "correct moore --cover CRÈME"))
    expect shown.contains("1/3") and shown.contains("Paper: crème\n") and not shown.contains("È")
    expect to_throw_away().size == 2
    expect to_throw_away()[0]
      == "1: 1 copy of sheet 1 of moore (pages 1, 2, 3, 4 of 4, on crème) {from_correction}"

    for command in ["discarded 1 2", "resume", "load crème"] { _ = staff(command) }
    wait(1m)
    expect staff("status").contains("3/3     complete") and sheets_sent().size == 2
  })
}

test "callers that say nothing are dropped after 30 seconds, so they can't lock staff out" {
  with_machine(() => {
    _ = start_daemon()
    connected_at = Clock.now()
    var silent = List<net.Conn>()
    for _ in 0..64 { silent.push(net.connect_at("socket")) }
    expect staff("status").starts_with("Printer: idle")
    expect 30s <= Clock.now() - connected_at <= 31s
    silent.clear()  // Until now, none of them has hung up.
  })
}

test "an old spool's booklets are approved, and its first draft has proof 1" {
  with_machine(() => {
    write_old_spool()
    start_on_white()
    expect refusal("approve moore 1").contains("moore is already approved")
    for command in ["discarded 1 2", "resume", "load crème"] { print_after(command) }

    print_after(submit("young", "14:00", 1, "p1 p2 p3 p4", cover: "crème", is_draft: true))
    expect row_of("young").starts_with("1 1/2 proof 1 ready")
    print_after("approve young 1")
    expect row_of("young") == "1 1/1 complete" and row_of("moore") == "3 3/3 complete"
    expect sheets_sent().size == 4
  })
}

test "a spool that has never had a draft saves nothing about proofs" {
  with_machine(() => {
    _ = start_daemon()
    print_moore()
    expect read_file("spool/state.json") is some(saved) and not saved.contains("proof")
  })
}

test "an old spool's entries follow a rename, unless they're from a cancellation" {
  with_machine(() => {
    write_old_spool()
    (reason, name) = each(("outdated", "lee"), ("canceled", "moore"))
    saved = read_file("spool/state.json") else panic("it was just written")
    write_file("spool/state.json", saved.replace("outdated", reason))
    _ = start_daemon()
    expect staff("rename moore lee").contains("1: 1 copy of sheet 1 of {name}")
  })
}

// This was saved when a booklet could be renamed to a name that a canceled one's sheets still had.
const state_with_strays = [
  `{"booklets":{"moore":{"service":"2027-03-01T14:00:00.000Z","copies":2,`,
  `"design":{"cover_paper":"white","inside_paper":"white","pages":[ONE,ONE,ONE,ONE]},`,
  `"piles":[[{"paper":"white","pages":[ONE,ONE,ONE,ONE]},1]],"proof_number":1}},`,
  `"paper":"white","is_changing_paper":false,`,
  `"feeding":{"name":"moore","sheet":{"paper":"white","pages":[ONE,ONE,ONE,ONE]},`,
  `"position":0,"page_count":4,"is_stray":true},"is_feed_in_doubt":false,"is_feed_displaced":false,`,
  `"discards":[{"number":1,"placed":{"name":"moore",`,
  `"sheet":{"paper":"ivory","pages":[ONE,ONE,ONE,ONE]},"position":0,"page_count":4,"is_stray":true},`,
  `"count":2,"reason":"outdated","listed_at":"2027-03-01T08:06:54.115298Z"}],`,
  `"last_discard":1,"last_proof":1}`,
].join("")

test "an old spool that was saved after such a rename keeps its counts and its list" {
  with_machine(() => {
    write_old_spool(state_with_strays)
    _ = start_daemon()
    expect row_of("moore").starts_with("2 1/3 proof 1 may have bad sheets")
    listed = to_throw_away()
    expect listed.size == 2 and listed[1].starts_with("2: the copy of sheet 1 of moore")
    expect listed[0]
      == "1: 2 copies of sheet 1 of moore (pages 1, 2, 3, 4 of 4, on ivory) {from_correction}"

    _ = staff("rename moore lee")
    expect to_throw_away() == listed and row_of("lee").starts_with("2 1/3 proof 1 ready")
  })
}
