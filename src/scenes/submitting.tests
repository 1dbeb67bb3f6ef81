// Submitting a booklet, and reading its service time.
import zone
import server/scenarios { run_command, set_disk_fault, wait, write_file }
import ./helpers { refusal, staff, start_daemon, submit, with_machine }

with scenarios

test "a booklet that can't be printed as asked is refused, and changes nothing" {
  with_machine(() => {
    _ = start_daemon()
    before = staff(submit("moore", "11:00", 10))
    expect refusal(submit("moore", "12:00", 5)).contains("already a booklet named moore")
    expect refusal(submit("young", "08:59", 5)).contains("has passed")
    expect refusal(submit("young", "12:00", 5, "p1 p2 p3 p4 p5")).contains("this has 5")
    expect refusal(submit("young", "12:00", 5, "")).contains("this has 0")
    expect run_command(submit("young", "12:00", 0)).exit_code == 2
    expect run_command(submit("young", "noon", 5)).stderr.contains("needs a date and a time")
    expect run_command(submit("young", "12:00", 5, "p1 p2 p3 lost")).stderr.contains("no such file")

    set_disk_fault(:full)
    expect refusal(submit("young", "12:00", 5)).contains("the pages can't be saved")
    expect staff("status") == before
  })
}

test "a failed export is refused, and replaces no good sheet" {
  with_machine(() => {
    _ = start_daemon()
    _ = staff(submit("moore", "11:00", 2, "p1 p2 p3 p4"))
    _ = staff("load ivory")
    wait(1m)
    before = staff("status")
    expect refusal("correct moore --page 1 empty").contains("page 1 is empty")
    expect refusal(submit("young", "12:00", 2, "p1 p2 empty p4 p5 empty p7 p8"))
      .contains("page 3 is empty")
    expect before.contains("2/2     complete") and staff("status") == before

    write_file("blank", "\n")
    _ = staff("correct moore --page 2 blank")
  })
}

test "a service time is in the local time of whoever gives it" {
  with_machine(() => {
    _ = start_daemon()
    expect staff("TZ=EST5 {submit("moore", "11:00", 10)}").contains("2027-03-01 16:00")
  })
}

test "a service needs a time of day, which is still to come" {
  with_machine(() => {
    _ = start_daemon()
    _ = staff(submit("moore", "09:01", 2))
    expect run_command("correct moore --service 2027-03-02").stderr
      .contains("needs a date and a time")
    wait(1m)
    expect refusal("correct moore --service '2027-03-01 09:01'").contains("has passed")

    // A booklet whose service has begun can still be corrected, and keeps its place.
    _ = staff(submit("young", "15:00", 2))
    _ = staff("correct moore --page 3 p9")
    expect staff("load white").contains("printing sheet 2 of moore")
  })
}

test "where the clocks change, a service time is taken as the earlier moment" {
  with_machine(() => {
    _ = start_daemon()
    _ = staff(submit("moore", "11:00", 2))
    (given, in_utc) = each(
      ("2027-11-07 01:30", "2027-11-07 05:30"),
      ("2027-03-14 02:30", "2027-03-14 06:30"),
      ("2027-11-07 01:30-05:00", "2027-11-07 06:30"),
    )
    expect staff("TZ=EST5EDT,M3.2.0,M11.1.0 correct moore --service '{given}'").contains(in_utc)
  })
}

test "a service from two to three isn't taken to be at five the next morning" {
  with_machine(() => {
    _ = start_daemon()
    ran = run_command(submit("moore", "14:00-15:00", 2))
    expect ran.exit_code == 3 and ran.stderr.contains("just the time when the service begins")
    expect not staff("status").contains("moore")
  })
}

test "a span of time is refused, unless it's read as the time when it begins" {
  with_machine(() => {
    _ = start_daemon()
    _ = staff(submit("moore", "11:00", 2))
    (zone_name, hours_ahead) = each(("UTC", 0), ("CET-1", 1), ("EST5", -5), ("HST10", -10))
    for (hour, end) in [(9, "10:00"), (10, "11"), (12, "01:00"), (14, "1530"), (22, "00:00")] {
      for dash in ["-", " -", " - ", "–"] {
        span = "2027-03-02 {hour.zero_pad(2)}:00{dash}{end}"
        ran = run_command("TZ={zone_name} correct moore --service '{span}'")
        begins = Moment.from_seconds(1_803_945_600) + 1h * (hour - hours_ahead)
        expect ran.exit_code == 3
          or ran.stdout.contains(zone.Zone.new_utc().format("moore    %Y-%m-%d %H:%M", begins))
      }
    }
  })
}

test "a time with an offset that can't be the end of a span is taken at its word" {
  with_machine(() => {
    _ = start_daemon()
    _ = staff(submit("moore", "11:00", 2))
    given = each("02T09:00-06:00", "02 10:00-05:00", "02 16:00+01:00", "02 15:00Z")
    expect staff("TZ=EST5 correct moore --service '2027-03-{given}'").contains("2027-03-02 15:00")
  })
}
