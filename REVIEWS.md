# Reviews

## 2027-01-07, of 4c9e842
All of this was run against the built server.

**Tried, and found nothing wrong:**
- Odd and extreme arguments, empty and binary payloads, the slowest errors and rules of the largest size, a wrong token, a service asking for an engineer's commands, a request cut short, and 35 seconds of pipelined deposits.
- Twenty clients that mixed deposits, replays, EXTEND, discards, rules and RESORT through ten restarts, half of them kills. All 52,185 acknowledged messages were accounted for, and no receipt was given twice.
- Five million messages deposited and discarded with 128 MB, and a second server on the same data through a link.
- 100 slow consumers of 1 MiB bodies on a full 128 MB server, after a RESORT had stopped.

I also tried about sixty pairs of errors, larger memory limits, files cut short and the gaps below.

### Bugs, worst first
**1. Python's exception groups put unrelated causes in one group.**
- Input: deposit in one queue what Python 3.11's `traceback.format_exc()` gives when a task in an `asyncio.TaskGroup` raises `KeyError: 'zip'`, then `ConnectionRefusedError`, then `ZeroDivisionError`, all from the same handler under `asyncio.run`. This shorter error does it too, with its two frame lines written seven times, and a second copy whose last line has `ConnectionRefusedError: [Errno 111] Connection refused`:

        + Exception Group Traceback (most recent call last):
        |   File "app.py", line 9, in run
        |     step()
        | ExceptionGroup: x (1 sub-exception)
        +-+--- 1 ---
          | KeyError: 'zip'

- Right: a group for each exception, as the same three get without a TaskGroup. README.md says that Python's frames are dropped, and that exceptions never vary.
- Seen: all three got `group=1`, whose cause is a run of frames with no mask and none of the three exceptions. `DISCARD GROUP 1` then took all three. Two short ones that differed only in a frame's source line got two groups.

**2. Different HTTP statuses share a group, in common wordings.**
- Input: any of these pairs, in one queue.
  - Python tracebacks that end in `urllib.error.HTTPError: HTTP Error 400: Bad Request` and `urllib.error.HTTPError: HTTP Error 502: Bad Gateway`
  - `{'status': 404}` and `{'status': 503}`, as Python prints a dict
  - `http_status=404` and `http_status=503`
  - `404 Client Error for url` and `503 Server Error for url`
- Right: two groups, as `{"status": 404}` and `{"status": 503}` get. README.md says that status codes never vary, and its Limits don't except these. One is a bad message to discard, and the other an outage to replay.
- Seen: one group for each pair, such as `… HTTP Error <*>: Bad <*>` and `{'status': <*>}`.

**3. On a full server with 1 GB or more, consumers are cut off instead of waiting their turn.**
- Input: with `STET_MEMORY=1G`, deposit 2,000 bodies of 1,048,575 bytes in `big`, and 50,000 of 1,000 bytes in `mid`. Fill the server until `ERR full`, each message in a queue of its own, with an error of 100 words of 100 `w`. Twice, restart it and fill it again. Send `FIND mid oops`, which all of `mid`'s errors have, and `REPLAY 1 sample=2000 max_batch=2000`. Then 50 consumers send `COLLECT big 100` at once, and each starts to read half a second later.
- Right: each gets its messages or `ERR crowded`. NOTES.md says that COLLECT works on a full server, and waits its turn for memory. With 128 MB, 100 such consumers all got theirs.
- Seen, in both of two runs: 28 of 50 connections were reset with no reply, and 78 of 100. With 2 GB, filled with small messages and never restarted, 4 of 100 were, in one round of three. No message was lost or left marked as out.

**4. On a full server, a merge fails for as long as the queue's templates don't fit.**
- Input: with 128 MB, give queue `a` the rule `www` and 1,000 messages as in the EXTEND ticket's case 7. Then deposit `red mug could not be priced` and `large oak table could not be priced` in `a`. Fill the server, remove the rule, and send `RESORT a`, which stops. Send `RULE a could not be priced` and `RESORT a`.
- Right: the two are merged. NOTES.md says that "a merge still works when templates don't fit".
- Seen: `ERR full` each time, and they stay in two groups. The same merge in another queue gave `OK moved=2 skipped=0`.

### For the owner to decide
Each of these is a gap that README.md or NOTES.md names, or may be meant, but could hurt a user.
- **FAIL's templates on a full server,** which is NOTES.md's open question. With 128 MB, after 600 FAILs with new causes of the largest size, 12 of 20 large COLLECTs at once were reset, and after 1,200 all were. The 1,598th FAIL got `ERR full`, though NOTES.md says that FAIL never refuses a failure. In another run that was the 2,600th. CONFIRM, EXTEND and DISCARD GROUP still worked.
- **A traceback inside JSON,** as in `json.dumps({"error": traceback.format_exc()})`, keeps its frames, and they can use up the 100 words. Bug 1's three exceptions, raised without a TaskGroup, shared a group that way. A word after an escaped newline is also masked, so `{"error": "call failed\nECONNRESET"}` joins the one with `ENOSPC`.
- **A cause inside a value is masked with it.** `upstream said "HTTP 503"` joins the one with 404, `job failed: "KeyError('zip')"` the one with `ZeroDivisionError`, and `2027-01-01|ERROR|timeout` the one with `refused`.
- **Replays are kept in memory forever.** With 128 MB, after 220,000 had been started and canceled, a server with no messages gave every DEPOSIT `ERR full`, even after a restart. No command frees that memory. One replay a minute gets there in five months.
- **A log that's cut short after a kill isn't noticed,** as in a bad copy of a crashed server's data. With half of it gone, the server started with 491 of 1,000 acknowledged messages, logged only that it had dropped 21 bytes, and gave out id 492 again. After a clean stop it refuses to start. That's how the store recovers.

## 2027-01-07, of 7570449
The code is the same as in the review above, so I looked elsewhere and didn't try its bugs again. All of this was run against the built server.

**Tried, and found nothing wrong:**
- Upgrades from the data of 50c1096, 79adf1a and 2178fe0, after a kill and after a clean stop, with a replay under way. Every message, listing and record was the same, and the receipt that was out still worked.
- A full disk of 100 MB to 2 GB, simulated by failing the server's writes past that size. It could be restarted, replayed and emptied, and then took messages again. But see FAIL below.
- 400,000 messages in one group, 10,000 leases that end together, 300 consumers polling, and six FINDs while their 1.5 GB group was discarded.
- On a full 128 MB server, 200 CONFIRMs, FAILs or discards of 1 MiB messages at once, COLLECT and DISCARD GROUP of messages with two errors of 64 KiB, and three kills.
- Clients that close their sending side after a request, and payloads that look like HTTP or TLS.

I also tried real errors from Python, Java and Node, twenty causes with a thousand or more messages each, and a damaged byte on disk.

### Bugs, worst first
**1. Different exceptions share a group if their names don't end in `Error` or `Exception`.**
- Input: in one queue, what Python's `traceback.format_exc()` gives for two of an app's own exceptions, whose last lines are `shop.OutOfStock: order 17` and `shop.FraudSuspected: order 18`.
- Right: two groups, as those last lines get by themselves. README.md says that exceptions never vary. Its part on proofs allows that one may not be recognized, but its Limits don't say which, and this is the usual traceback.
- Seen: one group, `Traceback (most recent call last): <*>: order <*>`, and `DISCARD GROUP 1` took both. Each of these also shared a group:
  - the tracebacks of Python's own `StopIteration`, `SystemExit` and `KeyboardInterrupt`
  - `cart.rb:12:in 'Cart#total': order 17 (OutOfStock)`, and the same with `order 18 (FraudSuspected)`
  - `java.util.concurrent.ExecutionException: feign.FeignException$BadRequest: call to billing failed`, and the same with `$BadGateway`

**2. An address or an id with a colon in it splits one cause into many groups.**
- Input: any of these pairs, in one queue.
  - `connect ECONNREFUSED 2001:db8::1:2:5432` and `connect ECONNREFUSED 2001:db8::1:a:5432`
  - `device 00:11:22:33:44:55 is offline` and `device 00:11:22:33:44:a5 is offline`
  - `could not lock order:9f1c22` and `could not lock order:f91c22`
- Right: one group. README.md says that addresses and words with a digit may vary freely.
- Seen: two groups for each pair. 5,000 of Go's `read tcp [A]:PORT->[B]:443: i/o timeout`, with random hosts in two IPv6 /64 networks, made 106 groups, where 1,000 with IPv4 made one. 1,000 with a MAC address made 38. `certificate F has expired`, with a random SHA-256 fingerprint written as `AB:12:…`, used all 1,000 of the queue's templates within 1,750 messages. `card declined` and `connection refused` then shared `(unsorted)`.

**3. Ruby's frames aren't dropped when they're written as `e.backtrace` gives them.**
- Input: this error, which is the form of `"#{e.class}: #{e.message}\n#{e.backtrace.join("\n")}"`, and a second copy without its last line. I wrote them by hand, and didn't run Ruby.

        NoMethodError: undefined method 'total' for nil
        /app/cart.rb:12:in 'Cart#total'
        /app/job.rb:7:in 'Job#perform'
        /app/retry.rb:3:in 'Retry.call'

- Right: one group, as they get with a tab and `from` before each frame. README.md says that Ruby's frames are dropped.
- Seen: two groups, with the frames in their causes. 1,000 copies of one such error, each with 3 to 20 random frames in the form of Ruby 3.3, made 823 groups.

**4. A quotation isn't taken as one value if it has an escaped quote, or a word such as `null`.**
- Input: `cannot parse "red mug"`, `cannot parse "12\" pipe"` and `cannot parse "null"`, in one queue.
- Right: one group. README.md says that quotations may vary freely, and these have no JSON.
- Seen: each of the last two was kept apart from the first. So was Java's real `NumberFormatException: For input string: "null"` from the one with `"abc"`. Python's `f"ValueError: bad signature {data!r}"`, with 32 random bytes, used all 1,000 templates within 9,000 messages. Keeping `"null"` apart may be meant, but README.md doesn't say so.

**5. On a full server, large listings are cut off when many are asked for at once.**
- Input: with 128 MB, give queue `t` 100 errors, each with a first word of its own and then 99 words of 100 `w`. Fill the server as in bug 3 of the review above. Then 30 engineers' connections send `GROUPS t` at once.
- Right: each gets its listing, or `ERR crowded`. NOTES.md says that every command but a new DEPOSIT works on a full server. 50 FINDs at once, with replies as large, all did.
- Seen: 7 of 30 connections were reset with no reply, and 27 of 50. None of 20 was. DISCARDS, with 100 records of such causes, reset 30 of 50. Nothing was lost.

### For the owner to decide
- **The 100 words run out in an ordinary Python error.** README.md names this gap. Let `requests.get` be refused, and let its `except` block raise `KeyError` for one message and `ZeroDivisionError` for another. They share a group whose cause shows neither, since the library's own chain of exceptions fills the 100 words.
- **FAIL is refused when the disk is full,** though NOTES.md's open question says that it never refuses a failure. With no space left on the disk, 48 of 100 FAILs with 15 KB stack traces got `ERR full`, while COLLECT, EXTEND and CONFIRM worked. Those messages stayed out, with their failures uncounted. When the server's own data had filled the disk, 2 of 100 were refused.
- **One damaged message blocks its group.** I flipped a bit in message 3's stored body. It was never handed out, which is right. But every COLLECT that reached it was reset, as were `DISCARD MESSAGE 3` and DISCARD GROUP, so the 997 good messages behind it couldn't be replayed. FIND got `ERR down`. The store's log says to restore the file from a backup, and README.md says nothing of backups.
- **A discard doesn't erase,** though NOTES.md says that a message's body and errors are removed when it leaves. I discarded the only message with `card 4111111111111111 of alice@example.com was declined`. DISCARDS lists that whole text as the cause, and its records are kept forever. The body was also still in the store's log after a clean restart.
- **Any short number after `code` is taken for a status.** `unknown product code N`, with N from 1 to 999, made 999 groups.
