// Every write waits while an error is sorted, so that has to take time in proportion to its size,
// whatever is in it. A test counts CPU time in steps, so a busy machine doesn't change the result.
import tasks
import ./client { fail_request }
import ./desk { Desk }
import ./values { max_error_size }
import ./words

// A step stands for a nanosecond, so the largest error gets about a second.
const time_per_byte = 1us

fn expect_quick(bytes_sorted: Size, sort: concurrent fn()) {
  tasks.isolated(limits: tasks.Limits { cpu: :total(time_per_byte * bytes_sorted) }, sort)
}

// These begin, continue or end something that sorting looks for.
const pieces: List<Str> = [
  "://", "=code:404://", "status ", "404", "x1:", "a:", "aB", "a-", "-no", "a", "1", "é",
]
  + [":", ".", ",", "=", "'", "\"", " ", "\n"]
  + ["\n at a(", "\n File \"a\", line 1\n", "+-+- 1 -\n|"]

// Each mark in a row is a word, so this leaves some of the 100 words for what follows the row.
const short_row = 40

test "an error is split in time, whichever piece comes before a long row of another" {
  set_time_limit(120s)
  opening = each(pieces).repeat(each(1, short_row))
  filler = each(pieces)
  error = "{opening}{filler.repeat(max_error_size / filler.size)}{each("", "-no")}"
  expect_quick(error.size, () => { expect words.of_error(error).size <= 100 })
}

// Two pieces, once or many times over.
data Row { choices: [u8; 2], length: Length }
type Length = once | short | long

fn Row.text(self) -> Text {
  pair = @choices.map(choice => pieces[Int(choice) % pieces.size]).join("")
  pair.repeat(match @length {
    :once => 1
    :short => short_row / 2
    :long => max_error_size / 2 / pair.size
  })
}

// FAIL, both kinds of DEPOSIT and RESORT each sort the error once.
fn sort_four_ways(error: Str) {
  var desk = Desk {}
  desk.deposit_many(2, "disk is full")
  expect desk.send("REPLAY 1") == "OK replay=1" and desk.collect() == ["1.1", "2.1"]
  expect desk.send(fail_request("1.1", error)) == "OK group=2"
  expect desk.deposit("2", error) == "OK message=2 group=2"
  expect desk.deposit("3", error) == "OK message=3 group=2"

  expect desk.send("RULE orders oops") == "OK rule=1"
  expect desk.deposit("4", "{error} oops") == "OK message=4 group=3"
  expect desk.send("UNRULE 1") == "OK"
  expect desk.send("RESORT orders") == "OK moved=1 skipped=0"
}

test "every command sorts an error in time, whatever rows it's made of" (
  first: Row,
  second: Row,
  filler: [u8; 2],
  last: Row,
) {
  set_time_limit(120s)
  rows = [first, second, Row { choices: filler, length: :long }, last]
  error = rows.map(row => row.text()).join("")
  expect_quick(4 * error.size, () => sort_four_ways(error))
}
