// What's said on the socket. A client sends one request as a line of JSON, and gets one reply in
// the same way.
import json { Json }
import ./labels { Paper }

pub const max_request_bytes = 192 << 20

pub type Request = status | load(Paper)

pub Request is Json

// Each case has text for a person to read. A request that's refused has changed nothing.
pub type Reply = done(Text) | refused(Text)

pub Reply is Json
