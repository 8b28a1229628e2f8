# Notes

## Open questions about the spec
None.

## Rules that must always hold
1. Nobody else is given an identifier that I was given, even after a crash, a power failure or a clock that jumps back. Only a request that has my key counts as me.
2. My new batch sorts after every earlier batch from that server, and after the identifier that I asked it to follow.
3. Nobody's hint, however wild, puts an identifier further ahead of the clock than the configured limit.
4. I'm only asked to wait when the server can't be sure of those rules yet, and a request that has to wait costs other callers nothing.
5. An identifier decodes to the time, server and counter that were packed into it.
6. Search bounds take in every identifier whose time is in my span, and no other.
7. The reply that has my tag is the answer to my request.
8. Only `--init` gives a data folder its owner. The folder then belongs to that number for good, and `--init` never makes it forget what was issued.
9. A wrong path or a missing volume never gets me an identifier.
10. A crash or a power failure alone never gets my working folder refused.
11. While my key is held, every batch that I'm sent for it is the same one, through retries, races, renewals, crashes and power failures. Renewing never issues an identifier.
12. My key isn't forgotten before the clock reaches its end, or the later end that a renewal told me of, even after a crash or a power failure.
13. Once my key has been held and is then called `unknown`, its old batch never comes back, unless the clock is set back.
14. No number of keys stops the server, or costs me a key that I was given.

## Other rules

### Batches and waits
- New batches are in the order that the server read their requests. Replies to requests that overlap may arrive in another order.
- A batch never spans two milliseconds. If it doesn't fit in what's left of one, the rest of that one is skipped.
- A batch from `next` whose reply was lost, or was `unavailable`, is never sent to anyone. One from `once` is only ever sent for its key. Later batches still have to follow it, though a restart ends any wait for that if nothing was saved.
- A restart skips up to 251 ms of identifiers. If that puts the server past its limit, callers wait out the difference.
- A hint can be any identifier, even one that nobody issued. One within the limit moves the server ahead for every caller.
- A wait is rounded up to a whole millisecond. It has no upper bound, and holds no place in line.
- If the server and the hint are both beyond the limit, a wait blames the one that's further ahead, and the server if they're level. So after `wait MS server`, another server may still say `wait MS hint`.

### Reading requests
- Errors rank in this order: `bad_request`, `bad_key`, `bad_count` or `bad_seconds`, `bad_id`, then `conflict`, `full` or `unknown`, then `unavailable` for want of memory, and only then a wait or `exhausted`.
- A key that isn't even UTF-8 gets `bad_key`. A `next`, `decode` or `bounds` that isn't UTF-8 gets no reply.
- A span's times have to be in the years 0 to 9999 in UTC, and a leap second is read as the second after it.

### Keys
- If the clock jumps back, a lapsed key may be held again until it's cleared, but only with its latest batch.
- Lapsed keys are cleared within about a second, 200 to a write. After a failed write, clearing pauses for 15 s.
- While a new key is being saved or is in doubt, it counts toward `--max-keys`, and `find` and `renew` say `unknown`. A `once` for it waits for the disk, even if it then gets `conflict`. A save is in doubt after `unavailable`, until the store knows whether it was made.
- A renewal is in time if the key is held when the server reads it. If the old end passes while it's being saved or is in doubt, the key still counts toward `--max-keys`, `find` still gives its batch, and it can be renewed again. A `once` for it then waits until that renewal is on disk.
- Requests with one key that overlap never get different batches. So a key that lapses while it or its renewal is being saved isn't treated as new until they've all been answered. A `once` shares their batch meanwhile, or gets `unavailable` if the lapsed key has been called `unknown`.
- A renewal that leaves the end where it was still waits for the writes before it.
- If `--keep` left a key's end inside a millisecond, a renewal moves it up to a whole one, so that `until` is exact. An end after the year 9999 is written as that year's last millisecond.

### Disks and folders
- `decode`, `bounds`, `find` and a `once` whose key is held work while the disk is failing, and so does `next` while it's under the saved ceiling. That includes a sync that hangs, but a write that hangs holds up every request.
- A `once` or a `renew` that needs the disk gets `unavailable` while the memory is all but used up, or while the keys that are being saved or are in doubt number twice the requests that may wait.
- A shutdown finishes the requests that the server has read.
- A folder is set up once its store has an owner. `--init` accepts one that holds other files, such as `lost+found`, and a refused start adds nothing to a folder that has no store.
- `DATA_THERE=1` refuses a folder that has no store, even with `--init`.
