// The command line and the socket. The tests of what the commands do are in scenes/.
import net
import tasks
import server/scenarios { run_command }
import ./scenes/helpers { serve_command, staff, start_daemon, submit, with_machine }

with scenarios

test "a command says so if the daemon isn't running, or its arguments are wrong" {
  with_machine(() => {
    ran = run_command("status")
    expect ran.exit_code == 3 and ran.stderr.starts_with("booklets: can't reach the daemon")
    expect run_command("load ''").exit_code == 2
  })
}

test "--socket is used in place of BOOKLETS_SOCKET" {
  with_machine(() => {
    _ = start_daemon()
    expect run_command("--socket other load ivory").exit_code == 3
    expect staff("BOOKLETS_SOCKET=other --socket socket status").contains("Paper: not known")
  })
}

test "the margin is from 0s to 240h" {
  with_machine(() => {
    expect run_command("{serve_command} --margin={each("-1s", "864001s", "soon")}").exit_code == 2
  })
}

test "staff who all act at once each get their own answer" {
  with_machine(() => {
    _ = start_daemon()
    names: [Str] = ["moore", "young", "moore", "adams"]
    codes = simulate(only: [], () => {
      tasks.map(names, name => run_command(submit(name, "11:00", 2)).exit_code)
    })

    expect codes[1] == 0 and codes[3] == 0 and [codes[0], codes[2]].sorted() == [0, 1]
    expect staff("status").count("0/4") == 3
  })
}

test "callers that say nothing are dropped after 30 seconds, so they can't lock staff out" {
  with_machine(() => {
    _ = start_daemon()
    connected_at = Clock.now()
    var silent = List<net.Conn>()
    for _ in 0..64 { silent.push(net.connect_at("socket")) }
    expect staff("status").starts_with("Printer: idle")
    expect 30s <= Clock.now() - connected_at <= 31s
    silent.clear()  // Until now, none of them has hung up.
  })
}
