# Notes

## Rules that must always hold
1. Every unresolved message is in exactly one group, which is of its own queue.
2. A consumer gets the very bytes that were deposited. A body is never cut or altered, whatever is done to its error.
3. A replay hands out nothing while it's paused, and nothing more once its failure limit is reached.
4. A message leaves only when a consumer confirms it or an engineer's discard is recorded. A crash, a lost connection or a silent consumer never loses one, so long as the data's files aren't damaged or cut short.
5. A replay starts with a small sample, and only successes make a batch larger.
6. A message is with one consumer at a time, and a replay hands it out only once.
7. A discard takes only what it names, and never a message that a consumer holds. A group's discard takes nothing while that group has a running or paused replay.
8. A replay that's halted, canceled or finished never runs again.
9. Once a DEPOSIT gets `OK`, no receipt that was given out before it can remove that message.
10. One handing out counts at most once in its replay, however often and in whichever way its failure is reported.
11. Every message in a rule's group has that rule's text in what's kept of its latest error.
12. RESORT changes only a message's group and place in line. It never loses one, even in a crash, or alters a body, an error or a receipt.
13. RESORT never adds a message to a running or paused replay, or takes one from it.
14. Once EXTEND gets `OK`, that message isn't taken back before the new lease ends, even across a restart.
15. EXTEND changes no other message's lease.
16. With 128 MB, COLLECT and FAIL work on a full server, whatever RESORT has done and whatever failures have been reported. README.md's limits on a full disk, on ended replays and on many large replies at once still apply.
17. Within the words that are compared, errors that differ in the name of an exception in a Python traceback or exception group, or in a status, as README.md defines those, never share a template.
18. An error takes time in proportion to its size, whatever is in it and whichever command sorts it, so none of up to 1 MiB holds up other clients for seconds.

## Other rules that a user would notice
- A DEPOSIT with the queue, key and body of a waiting message returns that message, and its error is ignored. With an unresolved message's queue and key and another body, it gets `ERR conflict`. Once the message has left, its key makes a new one.
- A message moves to another group only when a FAIL or a second DEPOSIT reports a failure, or by RESORT.
- The white space that's dropped from the ends of a FIND's or a RULE's text is ASCII's, and its control characters are Unicode's. It needn't be UTF-8, since an error needn't be. It's then matched byte for byte, and listed with U+FFFD for the bytes that aren't.
- The line `[N bytes left out]` is part of what's kept of a long error, so a text can match it.
- FIND counts the messages as they were when it began, including those that are out.
- RESORT works in steps, and each goes by the rules and replays that there are then. If the store fails once it has moved a message, the reply is `ERR unsure`.
- RESORT skips a message whose group has a running or paused replay even if it's a later arrival, which that replay doesn't cover. No template learns from a skipped message.
- A group lasts while it has messages. If its cause comes back after that, it gets a new id, which no replay has accepted.
- If several templates could take an error, it goes to the one that would have the fewest masked words, then the fewest masked values, and then to the oldest.
- A status from 100 to 599 counts even inside a quotation or a longer word, as in `{'status': '404'}` or `http_status:404`. Part of a path, a name or a longer number doesn't, as in `/status/404`, `status_404`, `status=200.5` or `req-500 Server Error`.
- What follows a colon is an id if it has a digit, is an address, or is six or more hex digits. The name before it is then masked with it, as in `db:5432`, unless that's a cause, a status or its label, or a capitalized name that begins the error, as in `OutOfStock:17`.
- A queue has at most 1,000 templates, and its rules' groups aren't among them. An error that no rule takes and that fits none of them then goes to the group `(unsorted)`, so no message is refused for its error.
- A replay covers the messages that were waiting in its group when it started, oldest first. Later arrivals and its own failures wait for another replay.
- A group has one running or paused replay at a time. After one has halted, an engineer may start another, with a new count of failures.
- A failure whose cause has been accepted still counts toward the failure limit.
- A replay is `finished` once every message has been tried, even if some failed, unless it halted or was canceled first.
- If a queue has several running replays, COLLECT takes from the oldest first.
- Leases are checked once a second, and keep running while the server is down, so an outage that outlasts one counts as a failure. Closing a connection doesn't end one.
- EXTEND works for as long as the message is out, as a CONFIRM counts as a success, even in the second between its lease's end and the next check. An overdue message's receipt gets `ERR stale`, since its failure has been counted, though it's still good for a late answer.
- A late answer is taken until the message is handed out again or discarded. The replay still counts it as one failure.
- CONFIRM of a message that has been confirmed gets `OK`, whichever attempt the receipt names.
- DISCARD GROUP skips the messages that are out with a consumer, and is refused while the group has a running or paused replay.
- DISCARD GROUP covers the messages that were waiting when it began, and works in steps. If it's interrupted, the rest stay in the group. A replay that both starts and ends between two steps doesn't stop it. A discard that's stopped before its first step leaves a record with no messages.
- A message's body and errors can't be fetched once it has left, but that isn't an erasure. Its outcome, and the records of replays and of discards with their causes, are kept forever.
- A new message gets `ERR full` once stored data and caches take 45% of the memory limit, or, with a limit over 256 MB, come within 64 MB of 70%. The rest is kept so that every other command works then, within the share below and README.md's limits, as does a DEPOSIT of a message that's already there. For the largest messages, that takes a limit of 128 MB.
- On a full server, RESORT makes a group only if it fits in a 64th of the memory limit, or 3 MB if that's more, along with the other groups that have been made since the server last had room. Three quarters of that is for templates and a quarter for rules' groups, so a merge can still work when templates don't fit, unless a message that needs one comes earlier in its queue. At a group that doesn't fit, RESORT stops with `ERR full`, or with `ERR unsure` if it has moved a message, and doesn't turn to `(unsorted)`. A restart doesn't renew that share.
- A failure's new template comes out of the same part of that share, whether FAIL or a second DEPOSIT reports it. If it won't fit, the failure goes to `(unsorted)`, gets `OK` and counts as any other. A rule's group or `(unsorted)` is made for a failure even beyond the share, and counts toward it.
- When memory is short, COLLECT, SHOW, FIND and DISCARD GROUP wait their turn for it. One that waits too long gets `ERR crowded`, and has done nothing. A client that stops reading a large reply for a few seconds is then cut off, and so may others be if many large replies are asked for at once.
- A connection is closed after ten idle minutes, or if one request takes over 30 seconds to arrive.
