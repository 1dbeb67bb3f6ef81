// Opening what an earlier release saved, and saving what one could open.
import server/scenarios { read_file, wait, write_file }
import /src/layout
import ./helpers {
  from_correction, print_after, print_moore, refusal, row_of, sheets_sent, staff, start_daemon,
  start_on_white, submit, to_throw_away, with_machine,
}

with scenarios

// This was saved when only A to Z were put in lower case, and a page could be empty.
const old_state = [
  `{"booklets":{"moore":{"service":"2027-03-01T11:00:00.000Z","copies":3,`,
  `"design":{"cover_paper":"crÈme","inside_paper":"white","pages":[ONE,EMPTY,ONE,ONE]},`,
  `"piles":[[{"paper":"crÈme","pages":[ONE,ONE,EMPTY,ONE]},1]]}},`,
  `"paper":"crÈme","is_changing_paper":false,`,
  `"feeding":{"name":"moore","sheet":{"paper":"crÈme","pages":[ONE,ONE,EMPTY,ONE]},`,
  `"position":0,"page_count":4},"is_feed_in_doubt":false,`,
  `"discards":[{"number":1,"placed":{"name":"moore",`,
  `"sheet":{"paper":"crÈme","pages":[ONE,ONE,ONE,ONE]},"position":0,"page_count":4},`,
  `"count":1,"reason":"outdated","listed_at":"2027-03-01T08:29:55.920029Z"}],"last_discard":1}`,
].join("")

fn write_old_spool(state: Str = old_state) {
  var saved = "{state}"
  for (word, page) in [("ONE", "page 1"), ("EMPTY", "")] {
    write_file("spool/pages/{layout.digest(page)}", page)
    saved = saved.replace(word, "\"{layout.digest(page)}\"")
  }

  write_file("spool/state.json", saved)
}

// This was saved when a booklet could be renamed to a name that a canceled one's sheets still had.
const state_with_strays = [
  `{"booklets":{"moore":{"service":"2027-03-01T14:00:00.000Z","copies":2,`,
  `"design":{"cover_paper":"white","inside_paper":"white","pages":[ONE,ONE,ONE,ONE]},`,
  `"piles":[[{"paper":"white","pages":[ONE,ONE,ONE,ONE]},1]],"proof_number":1}},`,
  `"paper":"white","is_changing_paper":false,`,
  `"feeding":{"name":"moore","sheet":{"paper":"white","pages":[ONE,ONE,ONE,ONE]},`,
  `"position":0,"page_count":4,"is_stray":true},"is_feed_in_doubt":false,"is_feed_displaced":false,`,
  `"discards":[{"number":1,"placed":{"name":"moore",`,
  `"sheet":{"paper":"ivory","pages":[ONE,ONE,ONE,ONE]},"position":0,"page_count":4,"is_stray":true},`,
  `"count":2,"reason":"outdated","listed_at":"2027-03-01T08:06:54.115298Z"}],`,
  `"last_discard":1,"last_proof":1}`,
].join("")

test "an old spool keeps its counts and its list, with an empty page and a paper named crÈme" {
  with_machine(() => {
    write_old_spool()
    _ = start_daemon()
    shown = staff(each("show moore", "correct moore --copies 3", "correct moore --cover CRÈME"))
    expect shown.contains("1/3") and shown.contains("Paper: crème\n") and not shown.contains("È")
    expect to_throw_away().size == 2
    expect to_throw_away()[0]
      == "1: 1 copy of sheet 1 of moore (pages 1, 2, 3, 4 of 4, on crème) {from_correction}"

    for command in ["discarded 1 2", "resume", "load crème"] { _ = staff(command) }
    wait(1m)
    expect staff("status").contains("3/3     complete") and sheets_sent().size == 2
  })
}

test "an old spool's booklets are approved, and its first draft has proof 1" {
  with_machine(() => {
    write_old_spool()
    start_on_white()
    expect refusal("approve moore 1").contains("moore is already approved")
    for command in ["discarded 1 2", "resume", "load crème"] { print_after(command) }

    print_after(submit("young", "14:00", 1, "p1 p2 p3 p4", cover: "crème", is_draft: true))
    expect row_of("young").starts_with("1 1/2 proof 1 ready")
    print_after("approve young 1")
    expect row_of("young") == "1 1/1 complete" and row_of("moore") == "3 3/3 complete"
    expect sheets_sent().size == 4
  })
}

test "an old spool's entries follow a rename, unless they're from a cancellation" {
  with_machine(() => {
    write_old_spool()
    (reason, name) = each(("outdated", "lee"), ("canceled", "moore"))
    saved = read_file("spool/state.json") else panic("it was just written")
    write_file("spool/state.json", saved.replace("outdated", reason))
    _ = start_daemon()
    expect staff("rename moore lee").contains("1: 1 copy of sheet 1 of {name}")
  })
}

test "an old spool that was saved after such a rename keeps its counts and its list" {
  with_machine(() => {
    write_old_spool(state_with_strays)
    _ = start_daemon()
    expect row_of("moore").starts_with("2 1/3 proof 1 may have bad sheets")
    listed = to_throw_away()
    expect listed.size == 2 and listed[1].starts_with("2: the copy of sheet 1 of moore")
    expect listed[0]
      == "1: 2 copies of sheet 1 of moore (pages 1, 2, 3, 4 of 4, on ivory) {from_correction}"

    _ = staff("rename moore lee")
    expect to_throw_away() == listed and row_of("lee").starts_with("2 1/3 proof 1 ready")
  })
}

test "a spool that has never had a draft saves nothing about proofs" {
  with_machine(() => {
    _ = start_daemon()
    print_moore()
    expect read_file("spool/state.json") is some(saved) and not saved.contains("proof")
  })
}
