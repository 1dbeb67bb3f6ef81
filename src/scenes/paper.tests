// Loading paper, waiting for it, and how its name is spelled.
import server/scenarios { kill, power_loss, run_command, wait }
import ./helpers {
  from_correction, sheets_sent, sheets_with_papers, staff, start_daemon, start_moore, submit,
  to_throw_away, with_machine,
}

with scenarios

test "the daemon remembers which paper is loaded, however it's capitalized" {
  with_machine(() => {
    process = start_daemon()
    expect staff("status").contains("Paper: not known\n")
    _ = staff("load 'Ivory card'")
    expect staff("status").contains("Paper: ivory card\n")
    process.signal(:term)
    expect process.wait_for_exit(5s) == 0
  })
}

test "the paper is still known after a power cut" {
  with_machine(() => {
    _ = start_daemon()
    _ = staff("load ivory")
    power_loss()
    _ = start_daemon()
    expect staff("status").contains("Paper: ivory\n")
  })
}

test "once staff are asked to change the paper, nothing prints until they answer" {
  with_machine(() => {
    _ = start_daemon()
    start_moore()
    wait(1m)

    // Someone may have put the ivory in already.
    expect staff(submit("young", "10:00", 1)).contains("waiting to hear which paper is loaded")
    wait(1m)
    expect sheets_sent().size == 2
    expect staff("load white").contains("printing sheet 2 of young")
  })
}

test "`resume` doesn't say that the paper has been changed" {
  with_machine(() => {
    _ = start_daemon()
    start_moore()
    wait(1m)
    for command in ["pause", "spoiled moore --page 3", "resume"] { _ = staff(command) }
    wait(1m)
    expect staff("status").contains("waiting to hear which paper") and sheets_sent().size == 2
  })
}

test "after a restart, nothing prints until staff say which paper is loaded" {
  with_machine(() => {
    process = start_daemon()
    start_moore()
    process.signal(:term)
    expect process.wait_for_exit(15s) == 0
    _ = start_daemon()
    wait(1m)
    expect staff("status").contains("waiting to hear which paper") and sheets_sent().size == 1
    expect staff("load white").contains("printing sheet 2 of moore")
  })
}

test "after a crash during a sheet, clearing it doesn't say which paper is loaded" {
  with_machine(() => {
    _ = start_daemon()
    start_moore()
    kill()
    _ = start_daemon()
    _ = staff("discarded 1")
    expect staff("resume").contains("waiting to hear which paper is loaded")
    wait(1m)
    expect sheets_sent().size == 1
  })
}

test "a sheet isn't counted if other paper was loaded during it, but a refill does no harm" {
  with_machine(() => {
    _ = start_daemon()
    start_moore()
    _ = staff("load white")
    wait(15s)
    _ = staff("load ivory")
    _ = staff("load white")
    wait(1m)
    status = staff("status")
    expect status.contains("because the paper was changed during a sheet")
    expect status.contains("1/4") and status.contains("1: the copy of sheet 2 of moore")
  })
}

test "a doubt about one sheet's paper doesn't hang over the next" {
  with_machine(() => {
    _ = start_daemon()
    start_moore()
    _ = staff("load ivory")
    wait(1m)
    _ = staff("discarded 1")
    _ = staff("resume")
    wait(1m)
    expect staff("status").contains("2/4") and to_throw_away().is_empty()
    expect sheets_with_papers() == ["white 6|3|4|5", "ivory 8|1|2|7", "ivory 8|1|2|7"]
  })
}

test "a paper's name in other capitals is the same paper, so it outdates nothing" {
  with_machine(() => {
    _ = start_daemon()
    _ = staff(submit("moore", "11:00", 2, inside: "WHITE"))
    for paper in ["White", "IVORY"] {
      _ = staff("load {paper}")
      wait(1m)
    }

    before = staff("show moore")
    expect before.contains("4/4     complete")
    expect staff("correct moore {each("--inside White", "--cover iVory")}") == before
  })
}

test "CRÈME is crème, however its accent is typed, and creme isn't" {
  with_machine(() => {
    _ = start_daemon()
    _ = staff(submit("moore", "11:00", 2, "p1 p2 p3 p4", cover: "crème"))
    _ = staff("load crème")
    wait(1m)
    before = staff("show moore")
    expect before.contains("2/2     complete")
    expect staff("correct moore --cover {each("CRÈME", "cre\u{300}me")}") == before
    _ = staff("correct moore --cover creme")
    expect to_throw_away()
      == ["1: 2 copies of sheet 1 of moore (pages 1, 2, 3, 4 of 4, on crème) {from_correction}"]
  })
}

test "the longest name for a paper works, even if it's longer in lower case" {
  with_machine(() => {
    _ = start_daemon()
    paper = "Ⱥ".repeat(100)
    expect run_command("load {paper}x").exit_code == 2
    _ = staff(submit("moore", "11:00", 1, "p1 p2 p3 p4", cover: paper, inside: paper))
    _ = staff("correct moore --copies 2")
    power_loss()
    _ = start_daemon()
    expect staff("load {paper}").contains("Paper: {"ⱥ".repeat(100)}\n")
    wait(1m)
    expect staff("status").contains("2/2     complete")
  })
}
