// These tests run the real daemon and the real client on a simulated machine.
import server/scenarios { CommandResult, HostProcess, becomes_true, run_command, start_command }

fn with_machine(scene: fn()) {
  scenarios.run(main, autostart: false, settings: ["BOOKLETS_SOCKET=socket", "TZ=UTC"], scene)
}

fn start_daemon() -> HostProcess {
  process = start_command("serve")
  expect becomes_true(10s, () => process.stderr().contains("listening"))
  process
}

// Runs a command that has to succeed, and returns what it printed.
fn staff(arguments: Str) -> Text {
  ran = run_command(arguments)
  expect ran.stderr == "" and ran.exit_code == 0
  ran.stdout
}

test "the daemon remembers which paper is loaded, however it's capitalized" with scenarios {
  with_machine(() => {
    process = start_daemon()
    expect staff("status").contains("Paper: not known\n")
    _ = staff("load 'Ivory card'")
    expect staff("status").contains("Paper: ivory card\n")
    process.signal(:term)
    expect process.wait_for_exit(5s) == 0
  })
}

test "a command says so if the daemon isn't running, or its arguments are wrong" with scenarios {
  with_machine(() => {
    ran = run_command("status")
    expect ran.exit_code == 3 and ran.stderr.starts_with("booklets: can't reach the daemon")
    expect run_command("load ''").exit_code == 2
  })
}
