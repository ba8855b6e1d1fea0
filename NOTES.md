# Notes

## Rules that must always hold
1. Every unresolved message is in exactly one group, which is of its own queue. If that's a rule's group, the rule's text is in what's kept of the message's latest error.
2. A consumer gets the very bytes that were deposited. A body is never cut or altered.
3. A message leaves only when a consumer confirms it or an engineer's discard is recorded. A crash, a lost connection or a silent consumer never loses one, so long as the data's files aren't damaged or cut short.
4. A discard takes only what it names, and never a message that a consumer holds. A group's discard takes nothing while that group has a running or paused replay.
5. A replay hands out nothing while it's paused, and nothing more once its failure limit is reached. One that's halted, canceled or finished never runs again.
6. A replay starts with a small sample, and only successes make a batch larger.
7. A message is with one consumer at a time, and a replay hands it out only once. That counts at most once in the replay, however often and in whichever way its failure is reported.
8. Once a DEPOSIT gets `OK`, no receipt that was given out before it can remove that message.
9. Once EXTEND gets `OK`, that message isn't taken back before the new lease ends, even across a restart. No other message's lease changes.
10. RESORT changes only a message's group and place in line, and loses none even in a crash. It never adds a message to a running or paused replay, or takes one from it.
11. With 128 MB, COLLECT and FAIL work on a full server, whatever RESORT has done and whatever failures have been reported. README.md's limits on a full disk, on ended replays and on many large replies at once still apply.
12. Within the words that are compared, errors that differ in the name of an exception in a Python traceback or exception group, or in a status, as README.md defines those, never share a template.
13. An error takes time in proportion to its size, whatever is in it and whichever command sorts it, so none of up to 1 MiB holds up other clients for seconds.

## Other rules that a user would notice

### Messages and groups
- A DEPOSIT with the queue, key and body of a waiting message returns that message, and its error is ignored. With an unresolved message's queue and key and another body, it gets `ERR conflict`. Once the message has left, its key makes a new one.
- A message moves to another group only when a FAIL or a second DEPOSIT reports a failure, or by RESORT.
- A group lasts while it has messages. If its cause comes back after that, it gets a new id, which no replay has accepted.

### Sorting
- If several templates could take an error, it goes to the one that would have the fewest masked words, then the fewest masked values, and then to the oldest.
- A queue has at most 1,000 templates, and its rules' groups aren't among them. An error that no rule takes and that fits none of them then goes to the group `(unsorted)`, so no message is refused for its error.
- A status from 100 to 599 counts even inside a quotation or a longer word, as in `{'status': '404'}` or `http_status:404`. Part of a path, a name or a longer number doesn't, as in `/status/404`, `status_404`, `status=200.5` or `req-500 Server Error`.
- What follows a colon is an id if it has a digit, is an address, or is six or more hex digits. The name before it is then masked with it, as in `db:5432`, unless that's a cause, a status or its label, or a capitalized name that begins the error, as in `OutOfStock:17`.

### FIND, rules and RESORT
- The white space that's dropped from the ends of a FIND's or a RULE's text is ASCII's, and its control characters are Unicode's. It needn't be UTF-8, and is listed with U+FFFD for the bytes that aren't. It can match the line `[N bytes left out]` in a long error.
- FIND counts the messages as they were when it began, including those that are out.
- Each step of a RESORT goes by the rules and replays that there are then. If the store fails once it has moved a message, the reply is `ERR unsure`.
- RESORT skips even a later arrival in a group with a running or paused replay, though that replay doesn't cover it. No template learns from a skipped message.

### Replays
- A replay covers the messages that were waiting in its group when it started, oldest first. Later arrivals and its own failures wait for another replay. It's `finished` once all that it covers have been tried, even if some failed, unless it halted or was canceled first.
- If REPLAY is given an option twice, the last value counts. RESUME accepts all of the groups that it names, or none if one is missing.
- A group has one running or paused replay at a time. After one has halted, an engineer may start another, with a new count of failures.
- If a queue has several running replays, COLLECT takes from the oldest first.
- A failure whose cause has been accepted still counts toward the failure limit.

### Leases and answers
- Leases are checked once a second, and keep running while the server is down, so an outage that outlasts one counts as a failure. Closing a connection doesn't end one.
- A message is out until that check, so in the second after its lease ends, EXTEND still works and a CONFIRM still counts as a success.
- A late answer is taken until the message is handed out again or discarded. The replay still counts it as one failure.
- CONFIRM of a message that has been confirmed gets `OK`, whichever attempt the receipt names.

### Discards and records
- DISCARD GROUP covers the messages that were waiting when it began, so it skips those that are out. It's refused while the group has a running or paused replay.
- If it's interrupted, the rest stay in the group. A replay that both starts and ends between two of its steps doesn't stop it, and one that stops it before its first step leaves a record with no messages.
- The outcome of a message that has left, and the records of replays and of discards, are kept forever.

### Connections
- A request's line may have 4,096 bytes, and a discard's reason 1,000.
- A connection is closed after ten idle minutes, or if one request takes over 30 seconds to arrive.
