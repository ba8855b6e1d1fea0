// Which errors share a group, as a client sees it. Mixing two causes lets one discard take both,
// and splitting one can use up a queue's templates.
import random
import ./client { fields }
import ./desk { Desk }
import ./state { Group }
import ./templates { Template }
import ./values { GroupId }
import ./words { Word }

// Deposits the errors in order, and returns their groups with spaces between them.
fn Desk.deposit_each(edit self, errors: [Text]) -> Text {
  errors.map(error => fields(@deposit("k{@state.messages.size()}", error), "group")).join(" ")
}

// Does that on a new server.
fn deposit_each(errors: [Text]) -> Text {
  var desk = Desk {}
  desk.deposit_each(errors)
}

// ## Python's exceptions

const python_header = "Traceback (most recent call last):"
const python_frame = "  File \"app.py\", line 9, in run\n    step()\n"

fn traceback(last_line: Str) -> Text { "{python_header}\n{python_frame}{last_line}" }

test "an app's own exceptions get groups of their own" {
  last_lines = [
    "shop.OutOfStock: order 17",
    "shop.FraudSuspected: order 18",
    "shop.OutOfStock: order 19",
    "shop.v2.Gone: order 20",
    "shop.v2.Held: order 21",
    "StopIteration",
    "SystemExit",
  ]
  expect deposit_each(last_lines.map(line => traceback(line))) == "1 2 1 3 4 5 6"
}

test "a stored template that masks an exception keeps its messages, and takes no more" {
  errors = ["shop.OutOfStock: order 17", "shop.FraudSuspected: order 18"].map(it => traceback(it))
  var desk = Desk {}
  expect desk.deposit_each([errors[0], errors[0]]) == "1 1"

  // An earlier server took these names for plain words.
  as_stored = errors.map(error => {
    words.of_error(error)
      .map(it => if it.text.starts_with("shop.") { Word { ..it, kind: :plain } } else { it })
  })

  template = Template(as_stored[0]).widened(as_stored[1])
  desk.state.groups.put(GroupId(1), Group { queue: "orders", template })
  expect desk.deposit_each([traceback("shop.OutOfStock: order 19")]) == "2"
  expect desk.send("GROUPS orders").lines()[1]
    == "group=1 messages=2 replay=none cause={python_header} <*>: order <*>"
}

fn pick(items: [Str], choice: u8) -> Str { items[Int(choice) % items.size] }

// An exception's name, as Python prints it.
data Exception { modules: [u8; 2], class: u8 }

const modules: List<Str> = ["", "shop.", "v2.", "__main__.", "run.<locals>.", "my-app.", "café."]
const classes: List<Str> = ["Gone", "Held", "E404", "E503", "gone", "_Stop", "Deadbeef", "Épuisé"]

fn Exception.name(self) -> Text {
  "{pick(modules, @modules[0])}{pick(modules, @modules[1])}{pick(classes, @class)}"
}

const python_frames: List<Str> = [
  python_frame,
  "  File \"<stdin>\", line 1, in <module>\n",
  "  File \"a.py\", line 2, in f\n    return price(item)\n           ^^^^^^^^^^^\n",
  "  File \"a.py\", line 3, in f\n    check(Flag.A\n    | Flag.B)\n",
  "  File \"a.py\", line 4, in f\n    f()\n  [Previous line repeated 996 more times]\n",
]

// What varies between two reports of one exception.
data Run { first_frame: u8, frames: List<u8>, order: u8 }

fn Run.traceback(self, exception: Exception, has_message: Bool) -> Text {
  frames = ([@first_frame] + @frames.first_items(9)).map(it => pick(python_frames, it)).join("")
  message = if has_message { ": order {@order} was left as it had been" } else { "" }
  "{python_header}\n{frames}{exception.name()}{message}\n"
}

const handling = "\nDuring handling of the above exception, another exception occurred:\n\n"

// Each of these is a way that a traceback may reach the server.
fn reports_of(error: Str) -> List<Text> {
  other = traceback("KeyError: 'zip'\n")
  [
    error,
    error.trim(),
    error.replace("\n", "\r\n"),
    "2027-01-07 12:30:00 the job failed\n{error}it will be tried again",
    "    {error.replace("\n", "\n    ")}",
    "{other}{handling}{error}",
    "{error}{handling}{other}",
  ]
}

// The first and third errors have one cause, and the second has it too or else another.
fn expect_sorted(errors: [Text], is_one_cause: Bool) {
  expect deposit_each(errors) == if is_one_cause { "1 1 1" } else { "1 2 1" }
}

test "tracebacks share a group just if their exceptions have one name" (
  one: Exception,
  other: Exception,
  runs: [Run; 3],
  has_message: Bool,
) {
  reports = [(0, one), (1, other), (2, one)].map(((run, exception)) => {
    reports_of(runs[run].traceback(exception, has_message))
  })

  for way in 0..reports[0].size {
    expect_sorted(reports.map(ways => ways[way]), one.name() == other.name())
  }
}

// ## Python's exception groups

fn task_group(frame_count: Size, last_line: Str) -> Text {
  frames = "  |   File \"app.py\", line 9, in run\n  |     step()\n".repeat(frame_count)
  "  + Exception Group Traceback (most recent call last):\n{frames}"
    + "  | ExceptionGroup: x (1 sub-exception)\n"
    + "  +-+---------------- 1 ----------------\n"
    + "    | {last_line}\n"
    + "    +------------------------------------"
}

test "a task group's failures are sorted by their exceptions, and not their frames" {
  var desk = Desk {}
  errors = [
    task_group(7, "KeyError: 'zip'"),
    task_group(7, "ZeroDivisionError: division by zero"),
    task_group(7, "shop.OutOfStock: order 17"),
    task_group(7, "shop.FraudSuspected: order 18"),
    task_group(1, "KeyError: 'zip'"),
  ]
  expect desk.deposit_each(errors) == "1 2 3 4 1"

  listed = desk.send("GROUPS orders").lines()[1]
  expect listed.starts_with("group=1 ") and listed.contains("KeyError")
  expect not listed.contains("app.py")
}

// An exception that was made and never raised has no frames.
data Member { run: Run, has_frames: Bool }

fn Member.report(self, exception: Exception) -> Text {
  if @has_frames { return @run.traceback(exception, has_message: true) }
  "{exception.name()}: order {@run.order}\n"
}

// Lays out a group as Python does. A member may be a group itself.
fn exception_group(own: Str, members: [Text]) -> Text {
  with_margin = own.lines().map(line => {
    if line == python_header { "  + Exception Group {line}" } else { "  | {line}" }
  })

  var text = with_margin.join("\n")
  for index, member in members {
    text.add(
      "\n  {if index == 0 { "+-" } else { "  " }}+---------------- {index + 1} ----------------"
    )
    for line in member.lines() {
      text.add(if member.contains("+-+-") { "\n  {line}" } else { "\n    | {line}" })
    }
  }

  "{text}\n    +------------------------------------\n"
}

const causing = "\nThe above exception was the direct cause of the following exception:\n\n"

// Each of these has the exception in another part of a group.
fn groups_with(member: Member, exception: Exception) -> List<Text> {
  it = member.report(exception)
  group = traceback("ExceptionGroup: x (1 sub-exception)")
  other: Text = traceback("KeyError: 'zip'\n")
  [
    exception_group(it, [other]),
    exception_group(group, [it]),
    exception_group(group, [other, it]),
    exception_group(group, [it, other]),
    exception_group(group, ["{other}{handling}{it}"]),
    exception_group(group, ["{other}{causing}{it}"]),
    exception_group(group, [exception_group(group, [it])]),
    exception_group(group, [other, exception_group(it, [other])]),
    exception_group("ExceptionGroup: x (1 sub-exception)", [it]),
  ]
}

test "exception groups share a group just if their exceptions have the same names" (
  one: Exception,
  other: Exception,
  runs: [Run; 3],
  has_frames: Bool,
  way: u8,
) {
  layouts = [(0, one), (1, other), (2, one)].map(((run, exception)) => {
    groups_with(Member { run: runs[run], has_frames }, exception)
  })

  for part in 0..layouts[0].size {
    reports = layouts.map(groups => reports_of(groups[part]))
    expect_sorted(reports.map(ways => ways[Int(way) % ways.size]), one.name() == other.name())
  }
}

// ## HTTP statuses

test "different statuses get different groups, and other numbers don't" {
  errors = [
    traceback("urllib.error.HTTPError: HTTP Error 400: Bad Request"),
    traceback("urllib.error.HTTPError: HTTP Error 502: Bad Gateway"),
    `{'status': 404}`,
    `{'status': 503}`,
    "http_status=404",
    "http_status=503",
    "500 Server Error for url /a",
    "503 Server Error for url /a",
    "404 Client Error for url /a",
    "404 Client Error for url /b",
    "order 404 is late",
    "order 503 is late",
  ]
  expect deposit_each(errors) == "1 2 3 4 5 6 7 8 9 9 10 10"
}

// In each wording, N stands for a number and ID for something that varies within one cause.
fn status_wordings() -> List<Text> {
  var wordings: List<Text> = [
    "N Client Error",
    "N Server Error: for url /ID",
    "upstream:N  Server Error",
    "\{'status': 'N', 'id': 'a ID'}",
    "\{\\\"status\\\":\\\"N\\\"}",
    "why='not found' status=N id='ID'",
    "HTTP Error N:ID",
    "{"x".repeat(120)}_status N",
  ]
  for label in ["HTTP Error", "status", "http_status", "res.status_code", "s3Status", "my status"] {
    for quote in ["", "'", "\""] {
      for between in [" ", ":", ": ", "=", " => ", "(", ",", " - ", " #", ":\n", "='"] {
        wordings.push("{quote}{label}{quote}{between}N{if between == "='" { "'" } else { "" }}")
      }
    }
  }

  wordings
}

const wordings_of_statuses: List<Text> = status_wordings()

const wordings_of_other_numbers: List<Str> = [
  "order N",
  "statuses: N",
  "status of N",
  "status_id=N",
  "http_status=N0",
  "http_status=0N",
  "http_status=Nms",
  "http_status=N.5",
  "http_status=N,000",
  "http_status N.0.0.1",
  "user_status_N",
  "/status/N",
  "Error N",
  "HTTP Errors N",
  "N Errors",
  "N Server Errors",
  "N from Server Error",
  "1,N Server Error",
  "10.0.0.N Server Error",
  "req-N Server Error",
  "/orders/N Server Error",
]

// Where a wording stands in an error, and how it's capitalized.
data Setting { surroundings: u8, capitals: u8 }

const surroundings: List<Str> = ["@", "call ID gave @.", "@, on try ID", "oops\n[@] twice"]

fn Setting.errors(self, wording: Str, numbers: [Int]) -> List<Text> {
  var errors = List<Text>()
  for index, number in numbers {
    error = pick(surroundings, @surroundings)
      .replace("@", wording)
      .replace("N", "{number}")
      .replace("ID", "{index}f")
    errors.push(match @capitals % 3 {
      0 => error
      1 => error.lower_ascii()
      else => error.upper_ascii()
    })
  }

  errors
}

type Status = Int where 100 <= it <= 599

test "errors share a group just if they have one status, however it's worded" (
  setting: Setting,
  one: Status,
  other: Status,
  choices: [u16; 20],
) {
  for choice in choices {
    wording = wordings_of_statuses[Int(choice) % wordings_of_statuses.size]
    expect_sorted(setting.errors(wording, [one, other, one]), one == other)
  }
}

test "any other number may vary" (setting: Setting, one: Status, other: Status) {
  for wording in wordings_of_other_numbers {
    expect_sorted(setting.errors(wording, [one, other, one]), true)
  }
}

test "a status is from 100 to 599" {
  wording = each("HTTP Error N", "'status': N", "N Server Error")
  errors = Setting { surroundings: 0, capitals: 0 }.errors(wording, [99, 100, 599, 600, 1000])
  expect deposit_each(errors) == "1 2 3 1 1"
}

// ## Colons

test "an address or an id with a colon doesn't split its cause" {
  hosts = ["2001:db8::1:2", "2001:db8::1:a", "::1", "10.0.0.7"]
  devices = ["00:11:22:33:44:55", "00:11:22:33:44:a5", "aa:bb:cc:dd:ee:ff"]
  errors = hosts.map(host => Text("connect ECONNREFUSED {host}:5432"))
    + devices.map(device => Text("device {device} is offline"))
    + ["could not lock order:9f1c22", "could not lock order:f91c22"]
  expect deposit_each(errors) == "1 1 1 1 2 2 2 3 3"
}

test "a URL is one value whatever colons it has, and so is a plain name with its id" {
  var desk = Desk {}
  errors: List<Text> = [
    "GET http://[2001:db8::1]:8080/a failed",
    "GET http://db1:80/b:c failed",
    "GET http://:::: failed",
    "bad price:f1",
    "bad address:f1",
  ]
  expect desk.deposit_each(errors) == "1 1 1 2 2"
  expect desk.send("GROUPS orders")
    == "OK 2\ngroup=1 messages=3 replay=none cause=GET <*> failed"
      + "\ngroup=2 messages=2 replay=none cause=bad <*>"

  expect desk.send("RULE orders bad price:") == "OK rule=1"
  expect desk.send("RESORT orders") == "OK moved=1 skipped=0"
}

test "a cause beside a colon keeps its errors apart" {
  errors: List<Text> = [
    "call to db1:ECONNRESET",
    "call to db1:ENOSPC",
    "lock timeout:f1",
    "lock refused:f1",
    "got status:404",
    "got status:503",
    "raised Errno::EBADF",
    "raised Errno::EPIPE",
  ]
  expect deposit_each(errors) == "1 2 3 4 5 6 7 8"
}

test "fingerprints don't use up a queue's templates" {
  set_time_limit(120s)
  var desk = Desk {}, rng = random.new(1)
  for _ in 0..2_000 {
    fingerprint = List.filled_by(32, _ => rng.below(256).hex(2).upper_ascii()).join(":")
    expect desk.deposit_each(["certificate {fingerprint} has expired"]) == "1"
  }

  expect desk.deposit_each(["card declined", "connection refused"]) == "2 3"
}

const hex_groups: List<Str> = ["0", "1", "a", "00", "5e", "e5", "FF", "db8", "2001", "face"]

data Address { groups: [u8; 8], form: u8 }

fn Address.text(self) -> Text {
  groups = @groups.map(it => pick(hex_groups, it))
  match @form % 8 {
    0 => groups.join(":")
    1 => groups[..3].join(":")
    2 => "{groups[..2].join(":")}::{groups[2..4].join(":")}"
    3 => "::{groups[0]}"
    4 => "{groups[..2].join(":")}::"
    5 => "::ffff:10.0.0.{@groups[0]}"
    6 => "{groups[0]}::{groups[1]}"
    else => "10.0.0.{@groups[0]}"
  }
}

// In each of these, @ stands for a value.
const places_for_values: List<Str> = [
  "@",
  "@ is offline",
  "no route to @.",
  "dial @: timeout",
  "dial @:5432",
  "dial [@]:443",
  "dial @%eth0",
  "dial /@/64",
  "peer=@,port=1",
  "lost peer:@ twice",
  "peer:@:ECONNRESET",
  "timeout:@",
  "Offline:@",
  `{"peer":"@"}`,
]

test "any address is one value" (addresses: [Address; 3]) {
  for place in places_for_values {
    expect_sorted(addresses.map(it => place.replace("@", it.text())), true)
  }
}

const ids: List<Str> = [
  "9f1c22", "f91c22", "123456", "fabcde", "x7", "7x", "7", "u-17", "bo@shop.test", "2bo@shop.test",
]

test "an id after a colon is a value, whatever it begins with" (choices: [u8; 3]) {
  for place in ["order:@", "lock order:@:item:@.", "lock db1:@", "timeout:@ twice", "HTTP 503:@"] {
    expect_sorted(choices.map(it => place.replace("@", pick(ids, it))), true)
  }
}

const pairs_of_causes: List<(Str, Str)> = [
  ("timeout", "refused"),
  ("db.timeout", "db_closed"),
  ("EBADF", "EPIPE"),
  ("Errno::EBADF", "Errno::EPIPE"),
  ("KeyError", "s3.TypeError"),
  ("status:404", "status:503"),
  ("http_status:404", "http_status:503"),
  ("errno 2", "errno 13"),
  ("HTTP/1.1 404", "HTTP/1.1 503"),
  ("SQLSTATE 23505", "SQLSTATE 42P01"),
]

test "a cause counts beside a colon, whatever is on the other side" (address: Address, id: u8) {
  for (one, other) in pairs_of_causes {
    for value in [address.text(), pick(ids, id)] {
      for place in ["it gave {value}:@", "it gave @:{value}", "it gave {value}:@:{value}"] {
        expect_sorted([one, other, one].map(cause => place.replace("@", cause)), false)
      }
    }
  }
}

test "so does a capitalized name that begins an error" (id: u8) {
  names = ["shop.OutOfStock", "shop.FraudSuspected", "shop.OutOfStock"]
  expect_sorted(names.map(name => Text("{name}:{pick(ids, id)}")), false)
}

test "a time or an address after a status's label is still a value" {
  errors: List<Text> = ["bad status 12:30", "bad status 13:45", "bad status 00:11:22:33:44:a5"]
  expect_sorted(errors, true)
}
