// The staff's side of the socket.
import error
import json
import net
import streams
import system
import tasks
import ./protocol { Reply, Request }

pub fn ask(socket: Path, request: Request) -> Reply {
  tasks.limit_waits(2m, () => {
    connection = net.connect_at(socket) catch e { fail error.other("can't reach the daemon: {e}") }
    exchange(connection, request)
      else fail error.other("the daemon didn't answer, so check the status before you try again")
  })
}

// Returns none if there's no reply, in which case the request may still have been carried out.
fn exchange(connection: net.Conn, request: Request) -> Reply? {
  claim if result is not none { net.Conn.next_line returned true }

  connection.add("{json.encode(request)}\n") catch _ { return none }
  var lines = streams.LineReader.new(system.no_limit)
  has_line = connection.next_line(edit lines) catch _ { return none }
  if has_line { json.try_decode<Reply>(try lines.line().utf8()) } else { none }
}
