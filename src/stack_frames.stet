// Recognizes the stack frames of Java, .NET, JavaScript, Ruby and Python. One cause can be reached
// by many paths, so frames play no part in sorting. A line that's in doubt is kept, since splitting
// a cause does less harm than mixing two.

const byte_order_mark = "\u{feff}"
const divider_parts = ascii_set("+-. 0123456789")

pub data Remainder {
  text: Text = "",
  exceptions: List<Int> = [],  // The places in the text where Python would name an exception.
}

// Leaves out frames, the source code that Python indents below one, and the lines that it draws
// around an exception group. An error may have a million lines, so they're never put in a list.
pub fn other_lines(error: Str) -> Remainder {
  has_group = has_exception_group(error)
  var kept = Remainder {}, rest = error.trim_prefix(byte_order_mark)
  var python_indent: Int? = none, is_exception_next = false, was_in_margin = false
  while not rest.is_empty() {
    (line, after) = rest.cut('\n')
    rest = after else ""

    // A group's own exception and each of its members begin a run of lines with a margin.
    in_margin = if has_group { after_margin(line) } else { none }
    if in_margin is not none and not was_in_margin { is_exception_next = true }
    was_in_margin = in_margin is not none

    unindented = (in_margin else line).trim_start()
    indent = line.size - unindented.size
    if python_indent is some(outer) and indent > outer { continue }
    text = unindented.trim_end()
    python_indent = if indent > 0 and is_python_frame(text) { indent } else { none }
    is_left_out = text.is_empty()
      or is_marker(text)
      or (indent > 0 and is_other_frame(text))
      or (has_group and is_divider(text))
    if python_indent is not none {
      is_exception_next = true
    } else if not is_left_out {
      if is_exception_next { kept.exceptions.push(kept.text.size) }
      is_exception_next = chains_exceptions(text)
      kept.text.add(text)
      kept.text.push('\n')
    }
  }

  kept
}

// A group that was never raised has no heading.
fn has_exception_group(error: Str) -> Bool {
  error.contains("Exception Group Traceback")
    or (error.contains("+-+-") and error.contains("- 1 -"))
}

fn after_margin(line: Str) -> Str? {
  unindented = line.trim_start()
  unindented.strip_prefix("|") else unindented.strip_prefix("+ ")
}

// As in "+-+------- 1 -------", which comes before a group's first member.
fn is_divider(line: Str) -> Bool {
  line.starts_with("+-") and line.skip(0, divider_parts) == line.size
}

// The exception that follows has no frames if it was never raised.
fn chains_exceptions(line: Str) -> Bool {
  line == "During handling of the above exception, another exception occurred:"
    or line == "The above exception was the direct cause of the following exception:"
}

fn is_python_frame(line: Str) -> Bool { line.starts_with("File \"") and line.contains("\", line ") }

// Python and .NET put these between frames.
fn is_marker(line: Str) -> Bool {
  line.starts_with("[Previous line repeated ")
    or (line.starts_with("--- End of ") and line.contains("stack trace"))
}

// A sentence can begin as a frame does, as in "at least one item is required".
fn is_other_frame(line: Str) -> Bool {
  match line.trim_suffix(" \{").cut(' ') {
    ("at", some(place)) => is_call(place.trim_prefix("async "))
      or place.contains("<anonymous>")
      or (place.words().last() is some(word) and has_line_number(word))
    ("from", some(place)) =>
      has_line_number(place) and (place.contains(":in ") or not place.has(' '))
    ("...", some(count)) => count.get(0) is some('0'..='9')
    else => false
  }
}

// As in "Cart.total(Native Method) ~[na:na]", "total(Object)" or "Promise.all (index 0)".
fn is_call(place: Str) -> Bool {
  (callee, some(_)) = place.cut('(') else return false
  if callee.trim().has(' ') { return false }
  if callee.ends_with(" ") {
    callee.has('.') and place.ends_with(")")
  } else {
    callee.has('.') or place.ends_with(")")
  }
}

// As in "cart.js:12", but not "12:30".
fn has_line_number(place: Str) -> Bool {
  for at in 1..place.size - 1 {
    if place[at] == ':' and not place[at - 1].is_digit() and place[at + 1].is_digit() {
      return true
    }
  }

  false
}
