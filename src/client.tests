// A client for the tests that run the real main, on a simulated network, disk and clock.
import server/scenarios { close, write_bytes }

pub const settings: [Str] = [
  "--listen",
  "127.0.0.1:8090",
  "TOKENS=ann:token-that-ann-has,bob:token-that-bob-has",
]

// Sends bytes on the named connection, which stays open, and returns what arrives.
pub fn send(connection: Str, request: [u8]) -> Text {
  write_bytes(connection, request, 5s).bytes().utf8_lossy()
}

// Opens a new connection with this name, and signs in.
pub fn connect(connection: Str, owner: Str = "ann") {
  expect send(connection, "AUTH token-that-{owner}-has\n") == "OK\n"
}

// Sends requests on a new connection of Ann's, and returns their replies.
pub fn ask(requests: [u8]) -> Text {
  connect("ask")
  replies = send("ask", requests)
  close("ask")
  replies
}

// The record that writes this text at `start`.
pub fn write(start: Int, text: Str) -> Text { "WRITE {start} {text.size}\n{text}" }
