# Notes

## Open questions
- **How do a pause and the failure limit fit together?** SPEC.md says that fresh failures pause a replay, and also gives it a failure limit. Here any failure pauses it, and an engineer may resume it. When resuming, the engineer may accept a cause, and failures with that cause are then no longer fresh, so they don't pause it. Every failure counts toward the limit, and reaching that ends the replay for good.
- **Is a consumer's silence a failure?** SPEC.md doesn't say. Here it is, since the message may be what crashed the consumer.
- **Who may do what?** SPEC.md names services, consumers and an engineer, and no sign-in. Here there are two kinds of token. Services and consumers share one kind, which works on every queue.

## Rules that must always hold
1. Every unresolved message is in exactly one group.
2. A consumer gets the very bytes that were deposited. A body is never altered.
3. A replay hands out nothing while it's paused, and nothing more once its failure limit is reached.
4. A message leaves only when a consumer confirms it or an engineer's discard is recorded. A crash, a lost connection or a silent consumer never loses one.
5. A replay starts with a small sample, and only successes make a batch larger.
6. A message is with one consumer at a time, and a replay hands it out only once.
