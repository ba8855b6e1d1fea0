// Writes the words of an error with spaces between them, an anchor as [word] and a value as <word>.
fn marked(error: [u8]) -> Text {
  of_error(error)
    .map(word => match word.kind {
      :anchor => "[{word.text}]"
      :plain => "{word.text}"
      :value => "<{word.text}>"
    })
    .join(" ")
}

test "ids, times and addresses are single values" {
  expect marked("order 7f3a-22 at 2027-01-06T12:30:00.5Z from bo@example.com cost 1,000.50.")
    == "[order] <7f3a-22> at <2027-01-06T12:30:00.5Z> from <bo@example.com> cost <1,000.50> [.]"
  expect marked("GET https://shop.test/a?b=c&d=e via db:5432 key=deadbeef")
    == "[GET] <https://shop.test/a?b=c&d=e> via <db:5432> key [=] <deadbeef>"
}

test "words that name a cause are anchors" {
  expect marked("write Refused by java.io.IOException: ECONNRESET NOT_FOUND EUR can't")
    == "[write] [Refused] by [java.io.IOException] [:] [ECONNRESET] [NOT_FOUND] EUR [can't]"
}

test "a status code is an anchor, and other numbers aren't" {
  expect marked("HTTP 503 after 503 tries") == "[HTTP] [503] after <503> tries"
  expect marked("got status=404 for zip code 90210")
    == "[got] status [=] [404] for zip code <90210>"
  expect marked("insert (SQLSTATE 23505)") == "[insert] [(] SQLSTATE [23505] [)]"
}

test "a quotation is one value, unless it's an error or part of JSON" {
  expect marked("customer 'Ann van Dyke' isn't 'open")
    == "[customer] <'Ann van Dyke'> isn't ['] open"
  expect marked("got 'link refused'") == "[got] ['] link [refused] [']"
  expect marked(`{"why":"on fire"}`) == `[{] ["] why ["] [:] ["] on fire ["] [}]`
}

test "stack frames are left out" {
  expect marked("Oops\n\tat a.B(B.java:1)\n\t... 3 more\nCaused by it\n\tat c.D(D.java:2)")
    == "[Oops] Caused by it"
  expect marked("Traceback\n  File \"a.py\", line 1\n    pay(x)\n    ^^^\nKeyError: 'sku'")
    == "[Traceback] [KeyError] [:] <'sku'>"
  expect marked("bad input\n  wrong size") == "[bad] input wrong size"
}

test "an error may be empty, huge or not UTF-8" {
  expect marked("") == "" and marked(" \r\n\t") == ""
  expect of_error("word ".repeat(13_000)).size == 100
  expect marked("token {"x1".repeat(30_000)} expired") == "[token] <{"x1".repeat(50)}> [expired]"
  expect of_error([0xff, ' ', 0xc3]).size == 2
}

fn expect_printable_words(error: [u8]) {
  for word in of_error(error) {
    expect 1 <= word.text.size <= 100
    expect not word.text.char_list().any(c => c.is_unsafe_to_print() or c is '\n' | '\r')
  }
}

test "any bytes give words that are safe to print" (error: List<u8>) {
  expect_printable_words(error)
}

const awkward_pieces: List<Str> = [
  "'",
  "\"",
  " ",
  "\n",
  "\r",
  ":",
  "://",
  ".",
  "é",
  "1",
  "no",
  "code",
  " at ",
  "\u{1b}",
  "\u{9b}",
]

test "so does any mix of awkward pieces" (choices: List<u8>) {
  expect_printable_words(
    choices.map(choice => awkward_pieces[Int(choice) % awkward_pieces.size]).join("")
  )
}
