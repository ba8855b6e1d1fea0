// Which errors share a group, as a client sees it. Mixing two causes lets one discard take both,
// and splitting one can use up a queue's templates.
import ./client { fields }
import ./desk { Desk }

// Deposits the errors in order, and returns their groups with spaces between them.
fn Desk.groups_of(edit self, errors: [Text]) -> Text {
  errors.map(error => fields(@deposit("k{@state.messages.size()}", error), "group")).join(" ")
}

fn groups_of(errors: [Text]) -> Text {
  var desk = Desk {}
  desk.groups_of(errors)
}

// ## Python's exceptions

const python_header = "Traceback (most recent call last):"
const python_frame = "  File \"app.py\", line 9, in run\n    step()\n"

fn traceback(last_line: Str) -> Text { "{python_header}\n{python_frame}{last_line}" }

test "an app's own exceptions get groups of their own" {
  last_lines = [
    "shop.OutOfStock: order 17",
    "shop.FraudSuspected: order 18",
    "shop.OutOfStock: order 19",
    "shop.v2.Gone: order 20",
    "shop.v2.Held: order 21",
    "StopIteration",
    "SystemExit",
  ]
  expect groups_of(last_lines.map(line => traceback(line))) == "1 2 1 3 4 5 6"
}
