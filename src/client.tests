// A client for the tests that run the real main on a simulated network, disk and clock.
import server/scenarios { write_bytes }

pub const server_settings: List<Str> = [
  "--listen", "127.0.0.1:8090", "SERVICE_TOKENS=shop:service-token-for-tests",
  "ENGINEER_TOKENS=ann:engineer-token-for-tests",
]

// The templates put these in groups 1, 1, 1, 2 and 3, which mixes two causes and splits a third.
pub const five_errors: List<Str> = [
  "upstream returned 429 for request r1",
  "upstream returned 500 for request r2",
  "upstream returned 429 for request r3",
  "customer Ann has no address",
  "customer Bo van Dijk has no address",
]

pub fn connect_service(connection: Str) {
  expect send(connection, "AUTH service service-token-for-tests") == "OK"
}

pub fn connect_engineer(connection: Str) {
  expect send(connection, "AUTH engineer engineer-token-for-tests") == "OK"
}

// Sends a request on the named connection, which stays open. Returns the reply without its last
// newline, or "" if there wasn't one.
pub fn send(connection: Str, request: Str) -> Text {
  write_bytes(connection, "{request}\n", 10s).bytes().utf8_lossy().trim_suffix("\n")
}

// Returns the word that names a rejection, or else the whole reply.
pub fn rejection(reply: Str) -> Text {
  if reply.words().list() is ["ERR", name, ..] { name } else { reply }
}

pub fn deposit_request(queue: Str, key: Str, error: Str, body: Str) -> Text {
  "DEPOSIT {queue} {key} {error.size} {body.size}\n{error}\n{body}"
}

pub fn fail_request(receipt: Str, error: Str) -> Text { "FAIL {receipt} {error.size}\n{error}" }

// Returns the values of the named fields in a reply, with spaces between them.
pub fn fields(reply: Str, names: Str) -> Text {
  names.words()
    .map(name => {
      field = reply.words().first_where(word => word.starts_with("{name}="))
        else panic("no {name} in {reply}")
      Text(field.trim_prefix("{name}="))
    })
    .join(" ")
}

// Returns the receipts in a reply to COLLECT.
pub fn receipts(reply: Str) -> List<Text> {
  expect reply.starts_with("OK ")
  reply.lines().filter(line => line.starts_with("receipt=")).map(line => fields(line, "receipt"))
}
