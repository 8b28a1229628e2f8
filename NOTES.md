# Notes

## Open questions about the spec
None.

## Rules that must always hold
1. Nobody else is given an identifier that I was given, even after a crash, a power failure or a clock that jumps back. Whoever sends my key counts as me.
2. My new batch sorts after every earlier batch from that server, and after the identifier that I asked it to follow.
3. Nobody's hint, however wild, puts an identifier further ahead of the clock than the configured limit.
4. I'm only asked to wait when the server can't be sure of those rules yet, and a request that has to wait costs other callers nothing.
5. An identifier decodes to the time, server and counter that were packed into it.
6. Search bounds take in every identifier whose time is in my span, and no other.
7. A data folder belongs to its first server number, for good.
8. The reply that has my tag is the answer to my request.
9. A wrong path or a missing volume never gets me an identifier.
10. Only `--init` gives a folder its owner, and it never makes a folder forget what was issued.
11. While my key is held, every batch that I'm sent for it is the same one, through retries, races, crashes and power failures.
12. No request with another key, or with none, is given any of my key's identifiers.
13. My key isn't forgotten before the clock reaches its end.
14. A renewal that I've been told of survives a crash or a power failure.
15. Renewing never issues an identifier, and never changes a key's batch.
16. No number of keys stops the server, or costs me a key that I was given.
17. A crash or a power failure alone never gets my working folder refused.
18. Once my key has been held and is then called `unknown`, its old batch never comes back, unless the clock is set back.

## Other rules
- New batches are in the order that the server read their requests. Replies to requests that overlap may arrive in another order.
- A `next` that's sent again gets a new batch, and one whose reply was lost is never used. The server can't tell a retry from another caller who reuses a port and a tag.
- A batch never spans two milliseconds. If it doesn't fit in what's left of one, the rest of that one is skipped.
- A restart skips up to 251 ms of identifiers. If that puts the server past its limit, callers wait out the difference.
- If a batch was chosen while the clock was far ahead, callers wait after it's put right, for years if need be. That's so even if the batch was refused as `unavailable`, though a restart then ends the wait if nothing was saved.
- There's no sign-in or quota. One caller that keeps asking for full batches, or with hints at the limit, makes most other requests wait. Callers share one set of keys, and one limit on them.
- A hint can be any identifier, even one that nobody issued. One within the limit moves the server ahead for every caller.
- A wait is rounded up to a whole millisecond. It has no upper bound, and holds no place in line.
- If the server and the hint are both beyond the limit, a wait blames the one that's further ahead, and the server if they're level. So after `wait MS server`, another server may still say `wait MS hint`.
- A span is about the time in identifiers, and not when they were issued.
- An identifier's time is a whole millisecond. A span's times have to be in the years 0 to 9999 in UTC, and a leap second is read as the second after it.
- `decode`, `bounds`, `find` and a `once` whose key is held work while the disk is failing, and so does `next` while it's under the saved ceiling. That includes a sync that hangs, but a write that hangs holds up every request. A batch that `next` was refused as `unavailable` is never sent to anyone, and one that `once` was refused is only ever sent for its key.
- Up to 8,000 requests may wait for the disk at once, or 8 for each MiB of the memory limit if that's fewer. Any more that need it get `unavailable` at once. So does a `once` or a `renew` that needs it while twice that many keys are being saved or are in doubt, or while the memory is all but used up.
- A request that waits over 5 s for the disk gets no reply, so a disk that's always that slow issues nothing. A shutdown finishes the requests that the server has read.
- A folder is set up once its store has an owner. `--init` accepts one that holds other files, such as `lost+found`, and a refused start adds nothing to a folder that has no store.
- `DATA_THERE=1` refuses a folder that has no store, even with `--init`.
- Errors rank in this order: `bad_request`, `bad_key`, `bad_count` or `bad_seconds`, `bad_id`, then `conflict`, `full` or `unknown`, then `unavailable` for want of memory, and only then a wait or `exhausted`.
- A key that isn't even UTF-8 gets `bad_key`. A `next`, `decode` or `bounds` that isn't UTF-8 gets no reply.
- A key's end is set when its batch is chosen, and only a renewal moves it. If the clock jumps back, a lapsed key may be held again until it's cleared, but only with its latest batch.
- While a new key is being saved, `find` and `renew` say `unknown`, and the key counts toward `--max-keys`. That goes on after `unavailable`, until the store knows whether it was saved.
- A `once` whose new key is being saved waits for the disk too, even if it then gets `conflict`.
- Lapsed keys are cleared within about a second, 200 to a write. After a failed write, clearing pauses for 15 s.
- Requests with one key that overlap never get different batches. So a key that lapses while it or its renewal is being saved isn't treated as new until they've all been answered. A `once` shares their batch meanwhile, or gets `unavailable` if the lapsed key has been called `unknown`.
- A renewal is in time if the key is held when the server reads it. If the old end passes while it's being saved, the key still counts toward `--max-keys`, `find` still gives its batch, and it can be renewed again. A `once` for it then waits until that renewal is on disk. That goes on after `unavailable`, until the store knows whether it was saved.
- A renewal that leaves the end where it was still waits for the writes before it.
- If `--keep` left a key's end inside a millisecond, a renewal moves it up to a whole one, so that `until` is exact. An end after the year 9999 is written as that year's last millisecond.
