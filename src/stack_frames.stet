// Recognizes the stack frames of Java, .NET, JavaScript, Ruby and Python. One cause can be reached
// by many paths, so frames play no part in sorting. A line that's in doubt is kept, since splitting
// a cause does less harm than mixing two.

const byte_order_mark = "\u{feff}"
const divider_parts = ascii_set("+-. 0123456789")

pub data Remainder {
  text: Text = "",
  exceptions: List<Int> = [],  // The places in the text where Python would name an exception.
}

// What the lines so far have led up to.
type Expected =
  | wording
  | exception                  // The next line that's kept would begin with an exception's name.
  | source(frame_indent: Int)  // Python indents source code below a frame. Its exception follows.

// Returns the error without its frames, and where it names Python's exceptions. It takes the frames
// to tell that, so both are done in one pass.
pub fn wording_and_exceptions(error: Str) -> Remainder {
  has_group = has_exception_group(error)
  var kept = Remainder {}, expected: Expected = :wording
  for line in Lines { rest: error.trim_prefix(byte_order_mark), has_group } {
    if expected is :source(frame_indent) and line.indent > frame_indent { continue }

    // A group's own exception and each of its members begin a run of lines with a margin.
    is_exception_due = expected is not :wording or line.opens_margin
    if line.indent > 0 and is_python_frame(line.text) {
      expected = :source(line.indent)
    } else if is_left_out(line, has_group) {
      expected = if is_exception_due { :exception } else { :wording }
    } else {
      kept.add_line(line.text, begins_with_exception: is_exception_due)
      expected = if chains_exceptions(line.text) { :exception } else { :wording }
    }
  }

  kept
}

fn Remainder.add_line(edit self, line: Str, begins_with_exception: Bool) {
  if begins_with_exception { @exceptions.push(@text.size) }
  @text.add(line)
  @text.push('\n')
}

// Its text has no white space at either end, and no margin, which counts toward its indent.
type Line { text: Str, indent: Int, opens_margin: Bool }

// An error may have a million lines, so they're never put in a list. Python draws a margin only
// beside an exception group.
type Lines { rest: Str, has_group: Bool, is_in_margin: Bool = false }

Lines is Iterator {
  fn next(edit self) -> Line? {
    if @rest.is_empty() { return none }
    (whole, after) = @rest.cut('\n')
    @rest = after else ""

    inside = if @has_group { after_margin(whole) } else { none }
    opens_margin = inside is not none and not @is_in_margin
    @is_in_margin = inside is not none

    unindented = (inside else whole).trim_start()
    Line { text: unindented.trim_end(), indent: whole.size - unindented.size, opens_margin }
  }
}

fn is_left_out(line: Line, has_group: Bool) -> Bool {
  line.text.is_empty()
    or is_marker(line.text)
    or (line.indent > 0 and is_other_frame(line.text))
    or (has_group and is_divider(line.text))
}

// A group that was never raised has no heading.
fn has_exception_group(error: Str) -> Bool {
  error.contains("Exception Group Traceback")
    or (error.contains("+-+-") and error.contains("- 1 -"))
}

fn after_margin(line: Str) -> Str? {
  unindented = line.trim_start()
  unindented.strip_prefix("|") else unindented.strip_prefix("+ ")
}

// As in "+-+------- 1 -------", which comes before a group's first member.
fn is_divider(line: Str) -> Bool {
  line.starts_with("+-") and line.skip(0, divider_parts) == line.size
}

// The exception that follows has no frames if it was never raised.
fn chains_exceptions(line: Str) -> Bool {
  line == "During handling of the above exception, another exception occurred:"
    or line == "The above exception was the direct cause of the following exception:"
}

fn is_python_frame(line: Str) -> Bool { line.starts_with("File \"") and line.contains("\", line ") }

// Python and .NET put these between frames.
fn is_marker(line: Str) -> Bool {
  line.starts_with("[Previous line repeated ")
    or (line.starts_with("--- End of ") and line.contains("stack trace"))
}

// A sentence can begin as a frame does, as in "at least one item is required".
fn is_other_frame(line: Str) -> Bool {
  match line.trim_suffix(" \{").cut(' ') {
    ("at", some(place)) => is_call(place.trim_prefix("async "))
      or place.contains("<anonymous>")
      or (place.words().last() is some(word) and has_line_number(word))
    ("from", some(place)) =>
      has_line_number(place) and (place.contains(":in ") or not place.has(' '))
    ("...", some(count)) => count.get(0) is some('0'..='9')
    else => false
  }
}

// As in "Cart.total(Native Method) ~[na:na]", "total(Object)" or "Promise.all (index 0)".
fn is_call(place: Str) -> Bool {
  (callee, some(_)) = place.cut('(') else return false
  if callee.trim().has(' ') { return false }
  if callee.ends_with(" ") {
    callee.has('.') and place.ends_with(")")
  } else {
    callee.has('.') or place.ends_with(")")
  }
}

// As in "cart.js:12", but not "12:30".
fn has_line_number(place: Str) -> Bool {
  for at in 1..place.size - 1 {
    if place[at] == ':' and not place[at - 1].is_digit() and place[at + 1].is_digit() {
      return true
    }
  }

  false
}
