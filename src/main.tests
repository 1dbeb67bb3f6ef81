// These tests run the real daemon and the real client on a simulated machine.
import server/scenarios {
  CommandResult, HostProcess, becomes_true, kill, power_loss, read_file, run_command,
  set_disk_fault, start_command, write_file,
}

fn with_machine(scene: fn()) {
  scenarios.run(main, autostart: false, settings: ["BOOKLETS_SOCKET=socket", "TZ=UTC"], scene)
}

const serve_command = "serve --spool spool"

fn start_daemon() -> HostProcess {
  process = start_command(serve_command)
  expect becomes_true(10s, () => process.stderr().contains("listening"))
  process
}

// Runs a command that has to succeed, and returns what it printed.
fn staff(arguments: Str) -> Text {
  ran = run_command(arguments)
  expect ran.stderr == "" and ran.exit_code == 0
  ran.stdout
}

test "the daemon remembers which paper is loaded, however it's capitalized" with scenarios {
  with_machine(() => {
    process = start_daemon()
    expect staff("status").contains("Paper: not known\n")
    _ = staff("load 'Ivory card'")
    expect staff("status").contains("Paper: ivory card\n")
    process.signal(:term)
    expect process.wait_for_exit(5s) == 0
  })
}

test "a command says so if the daemon isn't running, or its arguments are wrong" with scenarios {
  with_machine(() => {
    ran = run_command("status")
    expect ran.exit_code == 3 and ran.stderr.starts_with("booklets: can't reach the daemon")
    expect run_command("load ''").exit_code == 2
  })
}

test "the paper is still known after a power cut" with scenarios {
  with_machine(() => {
    _ = start_daemon()
    _ = staff("load ivory")
    power_loss()
    _ = start_daemon()
    expect staff("status").contains("Paper: ivory\n")
  })
}

test "a change that can't be saved is never acknowledged" with scenarios {
  with_machine(() => {
    process = start_daemon()
    set_disk_fault(:full)
    ran = run_command("load ivory")
    expect ran.exit_code == 3 and ran.stderr.contains("check the status")
    expect process.wait_for_exit(5s) == 3
  })
}

test "the daemon won't start on a folder that's in use, or on a damaged state" with scenarios {
  with_machine(() => {
    _ = start_daemon()
    expect run_command("--socket other {serve_command}").stderr.contains("another daemon is using")

    kill()
    write_file("spool/state.json", "\{")
    ran = run_command(serve_command)
    expect ran.exit_code == 3 and ran.stderr.contains("is damaged")
    expect read_file("spool/state.json") == "\{"
  })
}
