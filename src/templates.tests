// Returns the template that these errors lead to, or none if one of them doesn't belong.
fn learned(errors: [Str]) -> Text? {
  var template = Template(words.of_error(errors[0]))
  for error in errors { template = try template.widened(words.of_error(error)) }
  template.text()
}

test "a word is masked only once it has varied" {
  expect learned(["timeout after 30s calling db-1"]) == "timeout after 30s calling db-1"
  expect learned(["timeout after 30s calling db-1", "timeout after 30s calling db-2"])
    == "timeout after 30s calling <*>"
  expect learned(["user alice not found", "user bob not found", "user r2d2 not found"])
    == "user <*> not found"
  expect learned(["Key (id)=(5) already exists.", "Key (id)=(77) already exists."])
    == "Key (id)=(<*>) already exists."
  expect learned(["no customer 'Bo'", "no customer 'Ann van Dyke'"]) == "no customer <*>"
  expect learned(["", " \n"]) == "(no error text)"
}

test "a quotation is masked, though a colon follows one in Go's wording or in a frame" {
  expect learned([`parsing "ten": invalid syntax`, `parsing "two and a half": invalid syntax`])
    == "parsing <*>: invalid syntax"

  traceback = ["pay(cart)", `pay({"id": 5})`].map(source => {
    "Traceback\n  File \"a.py\", line 1\n    {source}\nKeyError: 'sku'"
  })

  expect learned([traceback[0], traceback[1]]) == "Traceback KeyError: 'sku'"
}

test "different causes don't share a template" {
  for (one, other) in [
    ("connection to the db was refused", "connection to the db was reset"),
    ("the upstream answered HTTP 404", "the upstream answered HTTP 503"),
    ("the handler threw a TypeError", "the handler threw a KeyError"),
    ("the call ended with NotFound", "the call ended with PermissionDenied"),
    ("the bank answered card_declined", "the bank answered rate_limited"),
    ("psycopg2.OperationalError: query failed", "psycopg2.IntegrityError: query failed"),
    ("aws.s3.model.NoSuchKeyException: null", "aws.s3.model.NoSuchBucketException: null"),
    ("psycopg2.errors.UniqueViolation", "psycopg2.errors.DiskFull"),
    ("the call ended with permission-denied", "the call ended with deadline-exceeded"),
    ("the bank answered payment.declined", "the bank answered payment.timeout"),
    ("the call ended with SSLTimeout", "the call ended with DBLocked"),
    ("the upstream answered StatusCode:404", "the upstream answered StatusCode:503"),
    ("Invalid:\n  at least one item is required", "Invalid:\n  from address is blocked"),
    ("disk is full", "queue is full"),
    ("bad address", "bad price"),
    ("could not parse the price", "could not reach the bank"),
    ("order 5 failed", "order 5 failed twice"),
  ] {
    expect learned([one, other]) is none
  }
}

test "small steps can't wear a template away" {
  expect learned(["a b c d e f", "a x c d e f", "a x y d e f"]) == "a <*> <*> d e f"
  expect learned(["a b c d e f", "a x c d e f", "a x y d e f", "a x y z e f"]) is none

  long = "w ".repeat(30)
  expect learned(["{long}a b c d", "{long}e f g h"]) is not none
  expect learned(["{long}a b c d e", "{long}f g h i j"]) is none
}

test "an error that fits a template is taken, however little wording it has" {
  expect learned(["user ann left", "user bo left", "user 7 left"]) == "user <*> left"
}
