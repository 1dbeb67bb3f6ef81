// What a correction reprints and what it keeps, including where sheets are identical.
import server/scenarios { wait }
import ./helpers {
  from_correction, good_copies, print_moore, print_twins, refusal, second_sheet, sheets_sent,
  sheets_with_papers, staff, start_daemon, start_moore, start_twins, third_sheet, to_throw_away,
  with_machine,
}

with scenarios

test "a corrected name reprints just its sheet, and the old copies have to be thrown away" {
  with_machine(() => {
    _ = start_daemon()
    print_moore()
    expect staff(each("correct moore --page 3 p9", "correct moore p1 p2 p9 p4 p5 p6 p7 p8")) == """
      Printer: waiting for you to load white, for moore
      Paper: ivory
      Papers to load: white

      Booklet  Service           Copies  Sheets  State
      moore    2027-03-01 11:00  2       2/4     on time, expected 2027-03-01 09:05

      Sheet of moore  Pages       Paper  Good  To print
      1               1, 2, 7, 8  ivory  2     0
      2               3, 4, 5, 6  white  0     2

      Throw away, and then say `discarded` with the number:
        1: 2 copies of sheet 2 of moore (pages 3, 4, 5, 6 of 8, on white) printed by 2027-03-01 09:02:00, from before a correction

      """

    _ = staff("load white")
    wait(1m)
    expect sheets_sent()[4..] == ["6|9|4|5", "6|9|4|5"]
    expect staff("status").contains("4/4     printed, but bad sheets may be among them")
    expect staff("discarded 1").contains("4/4     complete")
  })
}

test "a sheet that's corrected while it's printing isn't counted" {
  with_machine(() => {
    _ = start_daemon()
    start_moore()
    expect not staff("correct moore --page 4 p9").contains("Throw away")
    wait(1m)
    expect sheets_sent() == ["6|3|4|5", "6|3|9|5", "6|3|9|5"]
    status = staff("status")
    expect status.contains("2/4") and status.contains("1: 1 copy of sheet 2 of moore")
  })
}

test "more copies, or a new service time, reprint nothing" {
  with_machine(() => {
    _ = start_daemon()
    print_moore()
    status = staff("correct moore --copies 3 --service '2027-03-02 10:00'")
    expect status.contains("2027-03-02 10:00  3       4/6") and not status.contains("Throw away")
  })
}

test "a correction that's partly wrong changes nothing" {
  with_machine(() => {
    _ = start_daemon()
    print_moore()
    before = staff("show moore")
    expect refusal("correct moore --page 1 p9 --page 9 p9").contains("no page 9")
    expect refusal("correct moore --copies 5 p1 p2 p3").contains("this has 3")
    expect refusal("correct moore --cover blue --service '2026-03-01 11:00'").contains("has passed")
    expect refusal(each("correct young", "show young")).contains("no booklet named young")
    expect staff("show moore") == before
  })
}

test "a correction carries out each of its options, and leaves the rest alone" {
  with_machine(() => {
    _ = start_daemon()
    print_moore()
    (options, reprints) = each(
      ("--inside Cream", ["cream 6|3|4|5"]),
      ("--cover Cream", ["cream 8|1|2|7"]),
      ("--cover white --inside ivory", ["ivory 6|3|4|5", "white 8|1|2|7"]),
      ("--page 3 p9 --page 1 p10 --page 6 p11", ["ivory 8|10|2|7", "white 11|9|4|5"]),
      ("--page 3 p9 --page 3 p10", ["white 6|10|4|5"]),
      ("--page 8 p12 p1 p2 p9 p4 p5 p6 p7 p8", ["ivory 12|1|2|7", "white 6|9|4|5"]),
      ("--page 12 p8 p1 p2 p3 p4 p9 p10 p11 p12 p5 p6 p7 p1", ["white 12|9|10|11"]),
    )
    _ = staff("correct moore {options}")
    for paper in ["cream", "ivory", "white"] {
      wait(1m)
      _ = staff("load {paper}")
    }

    wait(1m)
    expect staff("status").starts_with("Printer: idle")
    expect sheets_with_papers()[4..] == reprints.flat_map(sheet => List.filled(2, "{sheet}"))
  })
}

test "correcting one of two identical sheets lists its old pile" {
  with_machine(() => {
    _ = start_daemon()
    print_twins()
    (page, place) = each((3, second_sheet), (5, third_sheet))
    _ = staff("correct moore --page {page} p9")
    expect to_throw_away() == ["1: 3 copies of {place} {from_correction}"]
    wait(2m)
    expect sheets_sent()[9..] == ["3|9|3|3", "3|9|3|3", "3|9|3|3"]
    expect refusal("collect moore").contains("moore isn't complete")
    _ = staff("discarded 1")
    _ = staff("collect moore")
  })
}

test "a sheet that loses a place keeps what its other places need, at the new copy count" {
  with_machine(() => {
    _ = start_daemon()
    print_twins()
    if each(true, false) {
      expect not staff("correct moore --copies 2").contains("Throw away")
      _ = staff("correct moore --page 3 p9")
      expect to_throw_away() == ["1: 4 copies of {second_sheet} {from_correction}"]
    } else {
      _ = staff("correct moore --page 3 p9 --copies 6")
      expect to_throw_away().is_empty() and good_copies() == "3 0 6"
    }
  })
}

test "the copies of a corrected sheet go to an identical one that's short of them" {
  with_machine(() => {
    _ = start_daemon()
    start_twins()
    (printed, listed, good) =
      each((4, "1: 1 copy of {second_sheet} {from_correction}", "0 0 3"), (2, "", "0 0 2"))
    wait(10s * printed - 5s)
    _ = staff("pause")
    wait(1m)
    _ = staff("correct moore --page 3 p9")
    expect to_throw_away().join("\n") == listed and good_copies() == good
  })
}

test "a copy that a correction makes surplus as it prints is listed once it's confirmed" {
  with_machine(() => {
    _ = start_daemon()
    start_twins()
    wait(35s)

    // Page 5 is on the sheet that's printing. Correcting page 3 frees a pile that takes its place.
    (page, good) = each((5, "0 3 0"), (3, "0 0 3"))
    expect staff("correct moore --page {page} p9").contains("printing sheet 3 of moore")
    expect to_throw_away().is_empty()
    wait(10s)
    expect to_throw_away() == ["1: 1 copy of {third_sheet} {from_correction}"]
      and good_copies() == good
  })
}

test "a copy whose place is corrected as it prints still counts, if another place is short of it" {
  with_machine(() => {
    _ = start_daemon()
    start_twins()
    wait(15s)
    _ = staff("correct moore --page 3 p9")
    wait(10s)
    expect to_throw_away().is_empty() and good_copies() == "0 0 2"
  })
}
