# Reviews

## 2027-01-07, of 4c9e842
All of this was run against the built server.

**Tried, and found nothing wrong:**
- Odd and extreme arguments, empty and binary payloads, the slowest errors and rules of the largest size, a wrong token, a service asking for an engineer's commands, a request cut short, and 35 seconds of pipelined deposits.
- Twenty clients that mixed deposits, replays, EXTEND, discards, rules and RESORT through ten restarts, half of them kills. All 52,185 acknowledged messages were accounted for, and no receipt was given twice.
- Five million messages deposited and discarded with 128 MB, and a second server on the same data through a link.
- 100 slow consumers of 1 MiB bodies on a full 128 MB server, after a RESORT had stopped.

I also tried about sixty pairs of errors, larger memory limits, files cut short and the gaps below.

### Bugs, worst first
**1. Python's exception groups put unrelated causes in one group.**
- Input: deposit in one queue what Python 3.11's `traceback.format_exc()` gives when a task in an `asyncio.TaskGroup` raises `KeyError: 'zip'`, then `ConnectionRefusedError`, then `ZeroDivisionError`, all from the same handler under `asyncio.run`. This shorter error does it too, with its two frame lines written seven times, and a second copy whose last line has `ConnectionRefusedError: [Errno 111] Connection refused`:

        + Exception Group Traceback (most recent call last):
        |   File "app.py", line 9, in run
        |     step()
        | ExceptionGroup: x (1 sub-exception)
        +-+--- 1 ---
          | KeyError: 'zip'

- Right: a group for each exception, as the same three get without a TaskGroup. README.md says that Python's frames are dropped, and that exceptions never vary.
- Seen: all three got `group=1`, whose cause is a run of frames with no mask and none of the three exceptions. `DISCARD GROUP 1` then took all three. Two short ones that differed only in a frame's source line got two groups.

**2. Different HTTP statuses share a group, in common wordings.**
- Input: any of these pairs, in one queue.
  - Python tracebacks that end in `urllib.error.HTTPError: HTTP Error 400: Bad Request` and `urllib.error.HTTPError: HTTP Error 502: Bad Gateway`
  - `{'status': 404}` and `{'status': 503}`, as Python prints a dict
  - `http_status=404` and `http_status=503`
  - `404 Client Error for url` and `503 Server Error for url`
- Right: two groups, as `{"status": 404}` and `{"status": 503}` get. README.md says that status codes never vary, and its Limits don't except these. One is a bad message to discard, and the other an outage to replay.
- Seen: one group for each pair, such as `… HTTP Error <*>: Bad <*>` and `{'status': <*>}`.

**3. On a full server with 1 GB or more, consumers are cut off instead of waiting their turn.**
- Input: with `STET_MEMORY=1G`, deposit 2,000 bodies of 1,048,575 bytes in `big`, and 50,000 of 1,000 bytes in `mid`. Fill the server until `ERR full`, each message in a queue of its own, with an error of 100 words of 100 `w`. Twice, restart it and fill it again. Send `FIND mid oops`, which all of `mid`'s errors have, and `REPLAY 1 sample=2000 max_batch=2000`. Then 50 consumers send `COLLECT big 100` at once, and each starts to read half a second later.
- Right: each gets its messages or `ERR crowded`. NOTES.md says that COLLECT works on a full server, and waits its turn for memory. With 128 MB, 100 such consumers all got theirs.
- Seen, in both of two runs: 28 of 50 connections were reset with no reply, and 78 of 100. With 2 GB, filled with small messages and never restarted, 4 of 100 were, in one round of three. No message was lost or left marked as out.

**4. On a full server, a merge fails for as long as the queue's templates don't fit.**
- Input: with 128 MB, give queue `a` the rule `www` and 1,000 messages as in the EXTEND ticket's case 7. Then deposit `red mug could not be priced` and `large oak table could not be priced` in `a`. Fill the server, remove the rule, and send `RESORT a`, which stops. Send `RULE a could not be priced` and `RESORT a`.
- Right: the two are merged. NOTES.md says that "a merge still works when templates don't fit".
- Seen: `ERR full` each time, and they stay in two groups. The same merge in another queue gave `OK moved=2 skipped=0`.

### For the owner to decide
Each of these is a gap that README.md or NOTES.md names, or may be meant, but could hurt a user.
- **FAIL's templates on a full server,** which is NOTES.md's open question. With 128 MB, after 600 FAILs with new causes of the largest size, 12 of 20 large COLLECTs at once were reset, and after 1,200 all were. The 1,598th FAIL got `ERR full`, though NOTES.md says that FAIL never refuses a failure. In another run that was the 2,600th. CONFIRM, EXTEND and DISCARD GROUP still worked.
- **A traceback inside JSON,** as in `json.dumps({"error": traceback.format_exc()})`, keeps its frames, and they can use up the 100 words. Bug 1's three exceptions, raised without a TaskGroup, shared a group that way. A word after an escaped newline is also masked, so `{"error": "call failed\nECONNRESET"}` joins the one with `ENOSPC`.
- **A cause inside a value is masked with it.** `upstream said "HTTP 503"` joins the one with 404, `job failed: "KeyError('zip')"` the one with `ZeroDivisionError`, and `2027-01-01|ERROR|timeout` the one with `refused`.
- **Replays are kept in memory forever.** With 128 MB, after 220,000 had been started and canceled, a server with no messages gave every DEPOSIT `ERR full`, even after a restart. No command frees that memory. One replay a minute gets there in five months.
- **A log that's cut short after a kill isn't noticed,** as in a bad copy of a crashed server's data. With half of it gone, the server started with 491 of 1,000 acknowledged messages, logged only that it had dropped 21 bytes, and gave out id 492 again. After a clean stop it refuses to start. That's how the store recovers.
