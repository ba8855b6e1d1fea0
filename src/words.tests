import ./cause_names { cause_words }

// Writes the words of an error with spaces between them, an anchor as [word] and a value as <word>.
fn marked(error: [u8]) -> Text {
  of_error(error)
    .map(word => match word.kind {
      :anchor => "[{word.text}]"
      :plain => "{word.text}"
      :value => "<{word.text}>"
    })
    .join(" ")
}

test "ids, times and addresses are single values" {
  expect marked("order 7f3a-22 at 2027-01-06T12:30:00.5Z from bo@example.com cost 1,000.50.")
    == "[order] <7f3a-22> at <2027-01-06T12:30:00.5Z> from <bo@example.com> cost <1,000.50> [.]"
  expect marked("GET https://shop.test/a?b=c&d=e via db:5432 key=deadbeef")
    == "[GET] <https://shop.test/a?b=c&d=e> via <db:5432> key [=] <deadbeef>"
}

test "a URL is one value, up to a space, a quote or an angle or round bracket" (choices: List<u8>) {
  pieces = [":", "::", "://", "a", "1", "EBADF", ".", ",", "=", "[", "]", "é"]
  inside = choices.first_items(12).map(it => pieces[Int(it) % pieces.size]).join("")
  expect marked("GET http://{inside}") == "[GET] <http://{inside}>"
  for ending in " \n\u{1}\u{7f}'\"`()<>".chars {
    expect marked("GET http://{inside}{ending}x").starts_with("[GET] <http://{inside}> ")
  }
}

test "a row of colons is part of an address if one follows, and is otherwise marks" {
  count = each(2..7)
  (colons, marks) = (":".repeat(count), " [:]".repeat(count))
  expect marked("at {colons}1") == "[at] <{colons}1>"
  expect marked("at db{colons}:1") == "[at] <db{colons}:1>"
  expect marked("at timeout:{colons}1") == "[at] [timeout] [:] <{colons}1>"
  expect marked("at {colons}") == "[at]{marks}"
  expect marked("at {colons}a-timeout") == "[at]{marks} [a-timeout]"
  expect marked("at 1::{colons}x") == "[at] <1::>{marks} x"
}

test "words that name a cause are anchors" {
  expect marked("write Refused by java.io.IOException: ECONNRESET NOT_FOUND EUR can't")
    == "[write] [Refused] by [java.io.IOException] [:] [ECONNRESET] [NOT_FOUND] EUR [can't]"
}

test "a status code is an anchor, and other numbers aren't" {
  expect marked("HTTP 503 after 503 tries") == "[HTTP] [503] after <503> tries"
  expect marked("got status=404 for zip code 90210")
    == "[got] status [=] [404] for zip code <90210>"
  expect marked("insert (SQLSTATE 23505)") == "[insert] [(] SQLSTATE [23505] [)]"
}

// Whether the name keeps its error apart from others, both bare and in quotes.
fn is_anchor(name: Str) -> Bool {
  ["", "`"].all(quote => {
    of_error("it ended with {quote}{name}{quote} again")
      .any(word => word.text == name and word.kind is :anchor)
  })
}

test "a cause word is an anchor inside a name of any style" {
  for word in cause_words {
    capitalized = word[..1].upper_ascii() + word[1..]
    for joint in ["_", "-", "."] {
      expect is_anchor("{word}{joint}card") and is_anchor("CARD{joint}{word.upper_ascii()}{joint}X")
    }

    expect is_anchor("card{capitalized}Here") and is_anchor("SSL{capitalized}")
  }
}

const name_pieces: List<Str> = ["shop.", "s3.", "psycopg2.", "Base64", "Key", "Outer$", "x_"]

test "an exception's name is an anchor, whatever else is in it" (choices: List<u8>) {
  start = choices.first_items(6).map(it => name_pieces[Int(it) % name_pieces.size]).join("")
  for name in ["{start}Error", "{start}Exception", "{start}db.errors.Gone"] {
    expect is_anchor(name)
  }
}

test "a status code is an anchor, however it's labeled" {
  label = each("HTTP", "HTTP/1.0", "HTTP/3", "status", "Code", "statusCode", "status_code", "errno")
  separator = each(" ", ":", ": ", "=", "\":")
  expect marked("got {label}{separator}503 again").ends_with(" [503] again")
}

test "data is a value, even if it has a cause word in it" {
  data = each("cart-17-expired", "no-reply@shop.test", "/var/locked/KeyError", "x7NoQz9")
  expect marked("saw {data} and '{data}'") == "[saw] <{data}> and <'{data}'>"
  expect marked("saw shop.no") == "[saw] shop.no"
}

test "a quotation is one value, unless it's an error or part of JSON" {
  expect marked("customer 'Ann van Dyke' isn't 'open")
    == "[customer] <'Ann van Dyke'> isn't ['] open"
  expect marked("got 'link refused'") == "[got] ['] link [refused] [']"
  expect marked(`{"why":"on fire"}`) == `[{] ["] why ["] [:] ["] on fire ["] [}]`
}

test "a quotation is one value, whatever it holds and whatever follows it" (choices: List<u8>) {
  pieces = ["two", " and ", "5", ":", ",", "é", "\{"]
  inside = choices.first_items(12).map(it => pieces[Int(it) % pieces.size]).join("")
  for quote in ["'", "\"", "`"] {
    for rest in ["", ".", ": bad syntax", ": 3 tries", " as \"Jan 2\": too long"] {
      quotation = "{quote}a {inside}{quote}"
      expect marked("parsing {quotation}{rest}").starts_with("[parsing] <{quotation}>")
    }
  }
}

test "in JSON of any layout, quotes hold wording" {
  error = each(
    `{"why":"on fire"}`,
    `got { "why": ["on fire"] }`,
    "\{\n  \"n\": 1,\n  \"why\": \"on fire\"\n}",
    `"why": "on fire"`,
    `"why":"on fire"`,
    `{\"why\":\"on fire\"}`,
  )
  expect marked(error).contains(" on ")
  expect not marked(error).contains("on fire\">")
}

test "stack frames are left out" {
  expect marked("Oops\n\tat a.B(B.java:1)\n\t... 3 more\nCaused by it\n\tat c.D(D.java:2)")
    == "[Oops] Caused by it"
  expect marked("Traceback\n  File \"a.py\", line 1\n    pay(x)\n    ^^^\nKeyError: 'sku'")
    == "[Traceback] [KeyError] [:] <'sku'>"
  expect marked("bad input\n  wrong size") == "[bad] input wrong size"
}

test "a margin and a divider are left out only around an exception group" {
  expect marked("Oops\n| a\n+-- 1 --") == "[Oops] | a +-- <1> --"
  expect marked("  | Many: x\n  +-+-- 1 --\n    | a b\n    | \n    +-----") == "[Many] [:] x a b"
}

// As Java, .NET, JavaScript, Ruby and Python print them.
const frames: List<Str> = [
  "\tat shop.Cart.total(Cart.java:88)",
  "\tat java.base/jdk.Accessor.invoke0(Native Method) ~[na:na]",
  "\tat shop.CartTest.adds an item(CartTest.kt:7)",
  "\t... 12 common frames omitted",
  "   at Shop.Cart.Total(String id, Int32 count) in C:\\My Shop\\Cart.cs:line 12",
  "   at lambda_method(Closure , Object )",
  "    at async Cart.total [as sum] (/shop/cart.js:12:5)",
  "    at async Promise.all (index 0)",
  "    at new Promise (<anonymous>)",
  "    at node:internal/main/run:23:47 \{",
  "    at <anonymous>",
  "\tfrom /my shop/cart.rb:12:in 'block in Cart#total'",
  "\tfrom (irb):1",
  "  File \"cart.py\", line 12, in total\n    return price(item)\n           ^^^^^^^^^^^",
  "  File \"<stdin>\", line 1",
  "  File \"pay.py\", line 3, in pay\n    post(\{\"id\": \"5\"})",
  "  [Previous line repeated 996 more times]",
  "--- End of stack trace from previous location ---",
  "   --- End of inner exception stack trace ---",
]

const sentences: List<Str> = [
  "at least one item is required",
  "at most 10 coupon(s) may be used (got 11)",
  "at capacity (100)",
  "at items[0]: the price is wrong",
  "at noon the shop shuts until 12:30",
  "from address is blocked",
  "from address was refused by mail.test:25",
  "at db.internal (10.0.0.1): no reply",
  "File \"prices.csv\" is empty",
  "... and the card was declined",
  "no customer 'Ann van Dyke'",
]

fn drawn_frames(choices: [u8]) -> Text {
  choices.map(choice => "\n{frames[Int(choice) % frames.size]}").join("")
}

test "every frame is left out, and no sentence is" (before: List<u8>, after: List<u8>) {
  for sentence in sentences {
    for indent in ["", " ", "\t"] {
      error = "Oops{drawn_frames(before)}\n{indent}{sentence}{drawn_frames(after)}"
      expect marked(error) == marked("Oops\n{sentence}")
    }
  }
}

test "an error may be empty, huge or not UTF-8" {
  expect marked("") == "" and marked(" \r\n\t") == ""
  expect of_error("word ".repeat(13_000)).size == 100
  expect marked("token {"x1".repeat(30_000)} expired") == "[token] <{"x1".repeat(50)}> [expired]"
  expect of_error([0xff, ' ', 0xc3]).size == 2
}

fn expect_printable_words(error: [u8]) {
  for word in of_error(error) {
    expect 1 <= word.text.size <= 100
    expect not word.text.char_list().any(c => c.is_unsafe_to_print() or c is '\n' | '\r')
  }
}

test "any bytes give words that are safe to print" (error: List<u8>) {
  expect_printable_words(error)
}

const awkward_pieces: List<Str> = [
  "'",
  "\"",
  " ",
  "\n",
  "\r",
  ":",
  "://",
  "::",
  "a",
  "status",
  "404",
  " server error",
  "\n  File \"a\", line 1\n",
  "+-+-- 1 --\n|",
  ".",
  "é",
  "1",
  "no",
  "code",
  " at ",
  "\u{1b}",
  "\u{9b}",
]

test "so does any mix of awkward pieces" (choices: List<u8>) {
  expect_printable_words(
    choices.map(choice => awkward_pieces[Int(choice) % awkward_pieces.size]).join("")
  )
}
