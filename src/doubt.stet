// A connection is in doubt from when a request may take effect until its reply has been sent. One
// that's stopped meanwhile mustn't be told that the request was refused.
import net { ConnId }

pub shared port Doubts = Doubted { begin, end }

pub type Doubted { sockets: Set<ConnId> = Set() }

pub fn Doubted.new() -> Doubted { Doubted {} }

fn Doubted.begin(edit self, socket: ConnId) { @sockets.add(socket) }

// Returns whether it was in doubt.
fn Doubted.end(edit self, socket: ConnId) -> Bool { @sockets.swap_remove(socket) }
