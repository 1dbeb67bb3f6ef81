// What confirms a sheet, and what follows a jam or any other sheet that isn't confirmed.
import exec { Script }
import unix
import server/scenarios { kill, power_loss, wait }
import ./helpers { refusal, sheets_sent, staff, start_daemon, start_moore, submit, with_machine }

with scenarios

test "a sheet that isn't confirmed stops the printing, and isn't counted" {
  with_machine(() => {
    _ = start_daemon()
    (script, reason) = each(
      (Script { code: 1, steps: [:stdout("printed\n"), :stderr("jam\n")] }, "exited with 1: jam"),
      (Script { steps: [:stdout("request id is 7\n")] }, "didn't say \"printed\""),
      (
        Script { steps: [:stdout("printed\n"), :sleep(1h)], ignores_signals: true },
        "took too long",
      ),
      (Script { runnable: false }, "isn't a program"),
    )
    Exec.register_once("press", script)
    start_moore()
    wait(3m)
    status = staff("status")
    expect status.contains("stopped until you resume, because the printer command {reason}\n")
    expect status.contains("0/4") and sheets_sent().size == 1

    if script.runnable {
      expect status.contains(
        "1: the copy of sheet 2 of moore (pages 3, 4, 5, 6 of 8, on white) that was"
      )
      expect refusal("resume").contains("say `discarded 1`")
      _ = staff("discarded 1")
    }

    expect not staff("resume").contains("Throw away")
    wait(1m)
    expect staff("status").contains("2/4") and sheets_sent().size == 3
  })
}

test "each sheet needs its own confirmation, whatever was said of the one before" {
  with_machine(() => {
    _ = start_daemon()
    script = each(
      Script {},
      Script { steps: [:stdout("\n")] },
      Script { steps: [:stdout("not "), :sleep(1s), :stdout("printed\n")] },
      Script { steps: [:stdout("printed\n"), :sleep(1s), :stdout("x".repeat(5000))] },
      Script { steps: [:stdout("x".repeat(5000) + "printed\n")] },
      Script { steps: [:stderr("printed\n")] },
    )
    Exec.register_once("press", Script { steps: [:stderr("low toner\n"), :stdout("printed\n")] })
    Exec.register_once("press", script)
    start_moore()
    wait(1m)
    status = staff("status")
    expect status.contains("because the printer command didn't say \"printed\"")
    expect status.contains("1/4") and status.contains("1: the copy of sheet 2 of moore")
    expect not status.contains("low toner") and sheets_sent().size == 2
  })
}

test "a confirmation counts if it comes in pieces, or after a great deal else" {
  with_machine(() => {
    _ = start_daemon()
    script = each(
      Script { steps: [:stdout("prin"), :sleep(1s), :stdout("ted")] },
      Script { steps: [:stdout("warming up\n".repeat(5000)), :sleep(1s), :stdout("printed\n")] },
      Script { steps: [:stdout("printed\n"), :sleep(1s), :stderr("low toner\n".repeat(5000))] },
    )
    Exec.register_once("press", script)
    start_moore()
    wait(1m)
    expect staff("status").contains("2/4") and sheets_sent().size == 2
  })
}

test "a sheet may take as long as --timeout says, which is 2 minutes by default" {
  with_machine(() => {
    (options, limit) = each(("", 2m), ("--timeout 5m", 5m), ("--timeout 20s", 20s))
    _ = start_daemon(options)
    for time in [limit - 1s, limit + 1s] {
      Exec.register_once("press", Script { steps: [:sleep(time), :stdout("printed\n")] })
    }

    start_moore()
    wait(15m)
    status = staff("status")
    expect status.contains("1/4") and status.contains("the printer command took too long")
  })
}

test "after a jam, nothing but `resume` starts the printing, even after a restart" {
  with_machine(() => {
    _ = start_daemon()
    Exec.register_once("press", Script { code: 1, steps: [:stderr("jam\n")] })
    start_moore()
    wait(1m)
    for command in [
      "pause",
      "load white",
      "discarded 1",
      "correct moore --page 3 p9",
      submit("young", "10:00", 1),
      "cancel young",
    ] {
      _ = staff(command)
      wait(1m)
    }

    kill()
    _ = start_daemon()
    expect staff("load white")
      .contains("stopped until you resume, because the printer command exited with 1: jam")
    wait(1m)
    expect sheets_sent().size == 1
    expect staff("resume").contains("printing sheet 2 of moore")
  })
}

test "each signal to stop waits for the sheet, and a jam in it is still there after the restart" {
  with_machine(() => {
    process = start_daemon()
    Exec.register_once("press", Script { code: 1, steps: [:sleep(5s)] })
    start_moore()
    process.signal(each(:term, :int, :hup))
    expect process.wait_for_exit(15s) == 0
    _ = start_daemon()
    status = staff("load white")
    expect status.contains("because the printer command exited with 1")
    expect status.contains("0/4") and status.contains("1: the copy of sheet 2 of moore")
  })
}

test "a sheet that was with the printer when the power failed isn't counted" {
  with_machine(() => {
    _ = start_daemon()
    start_moore()
    wait(15s)
    power_loss()
    _ = start_daemon()
    wait(1m)
    status = staff("status")
    expect status.contains("because the daemon ended during a sheet") and status.contains("1/4")
    expect status.contains("1: the copy of sheet 2 of moore")

    // One wrong number spoils the whole request.
    expect refusal("discarded 1 2").contains("has the number 2")
    expect staff("status").contains("1: the copy of sheet 2 of moore")
  })
}

test "a sheet that a power cut interrupted isn't said to have been printing at the restart" {
  with_machine(() => {
    _ = start_daemon()
    start_moore()
    power_loss()
    wait(3h)
    _ = start_daemon()
    status = staff("status")
    expect status.contains("1: the copy of sheet 2") and not status.contains("at 2027-03-01 12:00")
  })
}

test "however a sheet comes to be unconfirmed, the time that staff are given for it is true" {
  with_machine(() => {
    process = start_daemon("--timeout 8s")
    ending = each("jam", "timeout", "other paper", "signals", "kill", "power cut")
    if ending == "jam" {
      Exec.register_once("press", Script { code: 1, steps: [:sleep(5s)] })
    }

    if ending == "other paper" {
      Exec.register_once("press", Script { steps: [:sleep(5s), :stdout("printed\n")] })
    }

    start_moore()
    match ending {
      "other paper" => _ = staff("load ivory")
      "signals" => for signal in [unix.SignalKind.int, :term] { process.signal(signal) }
      "kill" => kill()
      "power cut" => power_loss()
      else => {}
    }

    wait(3h)
    if ending is "signals" | "kill" | "power cut" { _ = start_daemon() }

    // The only sheet was with the printer for a few seconds at 09:00.
    entry = staff("status").cut_text("1: the copy of sheet 2").1 else panic("it isn't listed")
    expect sheets_sent().size == 1
    expect entry.cut_text("the last one sent by 2027-03-01 ").1 is some(time) and time >= "09:00"
  })
}
