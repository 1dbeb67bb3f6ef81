// Reprinting sheets that were damaged after they were confirmed.
import server/scenarios { run_command, wait }
import ./helpers {
  good_copies, print_after, print_long_moore, print_moore, refusal, row_of, sheets_sent, staff,
  start_daemon, start_on_white, submit, with_machine,
}

with scenarios

type OneToEight = Int where 1 <= it <= 8

// An option of `spoiled`, typed as `--page 3` or `--page=3`.
data SpoiledOption { is_page: Bool, value: OneToEight, is_joined: Bool }

type SpoiledOptions = List<SpoiledOption> where it.size <= 4

fn SpoiledOption.typed(self) -> Text {
  "--{if @is_page { "page" } else { "count" }}{if @is_joined { "=" } else { " " }}{@value}"
}

test "a sheet that's damaged after it was confirmed is printed again" {
  with_machine(() => {
    _ = start_daemon()
    print_moore()
    expect refusal("spoiled moore --page 9").contains("no page 9 in a booklet of 8")
    expect refusal("spoiled moore --page 7 --count 3").contains("more than the 2 counted")
    expect refusal("spoiled young --page 7").contains("no booklet named young")

    status = staff("spoiled moore --page 7")
    expect status.contains("3/4     on time") and status.contains("1, 2, 7, 8  ivory  1     1\n")
    wait(1m)
    expect staff("status").contains("complete") and sheets_sent()[4..] == ["8|1|2|7"]
  })
}

test "as many copies are reprinted as were spoiled, of the sheet with that page" {
  with_machine(() => {
    _ = start_daemon()
    print_long_moore()
    (page, sheet) = each((3, "10|3|4|9"), (10, "10|3|4|9"), (6, "8|5|6|7"), (7, "8|5|6|7"))
    count = each(1, 2)
    expect staff("spoiled moore --page {page} --count {count}").contains("{6 - count}/6")
    expect refusal("spoiled moore --page 0").contains("no page 0")

    _ = staff("load white")
    wait(1m)
    expect staff("status").contains("6/6     complete")
    expect sheets_sent()[6..] == List.filled(count, "{sheet}")
  })
}

test "a ruined copy is given one sheet at a time, so that none of its sheets is missed" {
  with_machine(() => {
    start_on_white()
    print_after(submit("moore", "14:00", 20, cover: "white"))
    for options in [
      "--page 1 --page 3",
      "--page 1 --count 5 --page 3 --count 2",
      "--page 1 --count 5 --count 2",
    ] {
      ran = run_command("spoiled moore {options}")
      expect ran.exit_code == 2 and ran.stderr.contains("give one sheet at a time")
    }

    expect row_of("moore") == "20 40/40 complete" and sheets_sent().size == 40
    for page in [1, 3] { print_after("spoiled moore --page {page}") }
    expect sheets_sent()[40..] == ["8|1|2|7", "6|3|4|5"]
    expect staff("correct moore --page 1 p9 --page 3 p10").contains("0/40")
  })
}

test "`spoiled` either takes off every sheet that's named, or exits with 2 and takes off none" (
  options: SpoiledOptions,
) {
  with_machine(() => {
    start_on_white()
    print_after(submit("moore", "14:00", 8, cover: "white"))
    _ = staff("pause")
    pages = options.filter(option => option.is_page).map(option => option.value)
    counts = options.filter(option => not option.is_page).map(option => option.value)
    ran = run_command("spoiled moore {options.map(option => option.typed()).join(" ")}")

    var good = [8, 8]
    if ran.exit_code == 0 {
      for page in pages {
        good[if 3 <= page <= 6 { 1 } else { 0 }] -= max(counts.sum(), 1)
      }
    }

    expect good_copies() == "{good[0]} {good[1]}"
    expect ran.exit_code == if pages.size == 1 and counts.size <= 1 { 0 } else { 2 }
  })
}

test "a booklet's name isn't taken for a second --page" {
  with_machine(() => {
    _ = start_daemon()
    expect refusal("spoiled --page 1 -- --page").contains("no booklet named --page")
  })
}

test "spares from lowering the copies stay counted, and make up for spoiled sheets" {
  with_machine(() => {
    start_on_white()
    print_after(submit("moore", "14:00", 20, "p1 p2 p3 p4", cover: "white"))
    print_after("correct moore --copies 10")
    print_after("spoiled moore --page 1 --count 3")
    expect row_of("moore") == "10 10/10 complete" and sheets_sent().size == 20
    print_after("correct moore --copies 20")
    expect row_of("moore") == "20 20/20 complete" and sheets_sent().size == 23
  })
}
