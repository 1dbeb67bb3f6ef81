// The daemon's side of the socket. It gathers each caller's request without waiting for any one of
// them, so that a stalled caller holds up nobody else.
import conns
import json
import net
import ./protocol { Reply, Request }

pub type CallerId = distinct Int

pub type Callers {
  listener: net.Conn,
  connections: conns.Conns<CallerId>,
  // What has arrived from each caller whose request isn't whole yet.
  partial: Map<CallerId, List<u8>> = Map(),
  accepted: Int = 0,
}

pub fn Callers.listen(socket: Path) -> Callers {
  limits = conns.Limits {
    max_unsent_bytes: 0,  // There's one reply for each caller, and a first send always fits.
    max_connections: 64,
    idle_timeout: 30s,
    write_timeout: 30s,
  }

  Callers { listener: net.listen_at(socket), connections: conns.Conns<CallerId>.new(limits) }
}

// Waits until a caller does something. Nothing is lost if it's canceled.
pub fn Callers.wait(edit self) { @connections.wait_and_accept([@listener.id()]) }

// Returns the next whole request that `wait` has found, which has to be given a reply.
pub fn Callers.next(edit self) -> (CallerId, Request)? {
  while @connections.next() is some(event) {
    match take event {
      :accepted(connection, _) => @admit(connection)
      :data(caller, bytes) => if @receive(caller, bytes) is some(request) {
        return (caller, request)
      }
      :read_closed(caller) => if @partial.has(caller) {
        @reply(caller, :refused("the request has to end with a newline"))
      }
      :closed(caller, _) => _ = @partial.swap_remove(caller)
      :writable(_) => {}
    }
  }

  none
}

pub fn Callers.reply(edit self, caller: CallerId, reply: Reply) {
  _ = @partial.swap_remove(caller)
  _ = @connections.send(caller, "{json.encode(reply)}\n")  // The caller may have left.
  @connections.close(caller)
}

fn Callers.admit(edit self, take connection: net.Conn) {
  @accepted += 1
  caller = CallerId(@accepted)
  if not @connections.add(caller, connection) { panic("Conns only accepts when it has room") }
  @partial[caller] = []
}

fn Callers.receive(edit self, caller: CallerId, bytes: [u8]) -> Request? {
  edit so_far = @partial.get(caller) else return none
  (piece, after_newline) = bytes.cut('\n')
  if so_far.size + piece.size > protocol.max_request_bytes {
    @reply(caller, :refused("the request is too large"))
    return none
  }

  so_far.extend(piece)
  if after_newline is none { return none }
  line = @partial.swap_remove(caller) else panic("it was there just now")
  json.decode_strict<Request>(line) catch e {
    @reply(caller, :refused("the request isn't valid: {e}"))
    return none
  }
}
