# idserver
A UDP server that issues batches of identifiers that sort by time. They stay unique and in order through bursts, crashes and a clock that jumps back. Servers share nothing, so run as many as you like, each with its own number and folder.

    stet build
    tmp/main --init --server 7 --data data                     # once, to set up the folder
    tmp/main --listen 127.0.0.1:7400 --server 7 --data data    # at every start

`--server` is from 0 to 1023. `--max-ahead` is how far an identifier's time may run ahead of the clock, which is 1s by default. `--keep` and `--max-keys` are under Keys, below. To try it from bash:

    exec 3<> /dev/udp/127.0.0.1/7400
    ask() { echo "$*" >&3; timeout 5 head -n 1 <&3; }

    ask a next 100                               # a ids FIRST LAST
    ask b next 1 after 2000000000000000000       # b wait MS hint, until the year 2034
    ask c decode 1061577503539228714             # c parts 2027-01-08T09:30:00.000Z 7 42
    ask d bounds 2027-01-08T00:00:00Z 2027-01-09T00:00:00Z
    ask e once app-1 3                           # e ids FIRST LAST
    ask f once app-1 3                           # the same batch again
    ask g find app-1                             # and again
    ask h renew app-1 604800                     # h until TIME, a week from now

## Identifiers
An identifier is a number that fits in a signed 64-bit column. From its highest bits, it has 41 for the milliseconds since 2019-01-01 UTC, 10 for the server and 12 for a counter. That's 4,096 for each server in each millisecond, until September 2088. Replies give it in 19 digits, so it sorts as text too. Keep it as a string in JavaScript, which would round it.

## The protocol
A request is one datagram of words, up to 512 bytes. It begins with a tag that you choose, of up to 64 printable ASCII characters. The reply is one line that begins with the same tag.

| Request | Reply | Meaning |
|-|-|-|
| `TAG next COUNT` or `TAG next COUNT after ID` | `TAG ids FIRST LAST` | Every number from FIRST to LAST is yours, and sorts after ID, your *hint*. COUNT is from 1 to 4096. |
| | `TAG wait MS server` | A burst, a restart or a clock that jumped back has put this server at its limit. Ask again in MS milliseconds, or ask another server. |
| | `TAG wait MS hint` | Your hint is too far ahead of the clock to follow yet. |
| `TAG once KEY COUNT` or `TAG once KEY COUNT after ID` | As for `next` | A key that isn't held is decided as `next` is, and is then held with its batch. A held key gets that batch again at once, whoever asks, and issues nothing. |
| | `TAG error conflict` | The key is held with another count or hint. A missing hint differs from 0. |
| | `TAG error full` | The key isn't held, and `--max-keys` others are. |
| `TAG find KEY` | `TAG ids FIRST LAST` or `TAG unknown` | The key's batch, if it's held. This changes nothing. |
| `TAG renew KEY SECONDS` | `TAG until TIME` | The key is now held for at least the next SECONDS, which is from 1 to 2,592,000 (30 days). TIME is its end. |
| | `TAG unknown` | The key isn't held, and nothing changes. |
| `TAG decode ID` | `TAG parts TIME SERVER COUNTER` | What's packed in it. That doesn't show that it was ever issued. |
| `TAG bounds FROM UNTIL` | `TAG range LOW HIGH` | Search with `BETWEEN LOW AND HIGH` for any server's identifiers whose time is at or after FROM, and before UNTIL. Times are in RFC 3339, and are read to the nanosecond. |
| | `TAG empty` | No identifier could have such a time. |
| Any of those | `TAG error WORD` | WORD is `bad_request`, `bad_key`, `bad_count`, `bad_seconds`, `bad_id`, `bad_time`, `bad_span` (it ends before it starts), `exhausted` (the batch would be past 2088) or `unavailable` (the server can't save, or has no memory for a new key, so try later). |

A span is about the time in identifiers, which can be later than their issue by as much as `--max-ahead`. To find all that were issued in a span, add that limit to its end.

Any other datagram gets no reply. Datagrams can be lost or repeated, so **give each request a new tag, and use only the first reply that has it.** If none comes, ask again. `next` then gets a new batch, and `once` gets its key's.

## Keys
A key names what you're numbering, so that a retry or a job that's redone gets the same identifiers. It's 1 to 64 printable ASCII characters, and case matters. A key and its batch are on disk before anyone is shown the batch. After `unavailable`, or no reply, the key may be held or not, and sending the same `once` again settles it.

- **`--keep TIME`** is 24h by default. A key is held until the clock reaches the time in its batch plus that, and is treated as new from then on. Neither asking again nor a restart with another `--keep` moves that end.
- **`renew`** moves one held key's end later, whatever `--keep` is. It never brings it nearer, so TIME may be further off than you asked for. Anyone may renew a key, as often as they like, even while the server is `full` or `next` has to wait. The end is on disk before you're told it. After `unavailable`, or no reply, the key may be renewed or not, so ask again. It's held while that's in doubt. A key that has lapsed isn't brought back.
- **`--max-keys N`** is from 1 to 1,000,000, and 100,000 by default. No key is dropped to make room, even on a restart with a lower number. Lapsed keys don't count, and are cleared in the background. Keys that a bad disk failed to save give up their room within 3 s of its being well.

Their limits:
- **A key belongs to one server, so always send it to the same one, even after a wait.** Another server would give it another batch.
- **Keys are lost with the folder.**
- **A clock that leaps ahead can end keys early,** and putting it right may not bring them back.

| Keys of 64 characters | The server's memory | Its folder | A start takes |
|-|-|-|-|
| None | 6 MB | 1.3 MB | |
| 100,000 | 30 MB | 14 MB | 0.3 s |
| 1,000,000 | 210 MB | 130 MB | 3 s |

Those were measured on one machine. The folder is a journal that's rewritten now and then, so give it five times that room, or twelve if keys come and go, or are renewed, without a pause. A folder from before keys opens with none, but a build from before them refuses a folder that has any.

**A new key gets `unavailable` once the server has 2,000 keys for each MiB of its memory limit after the first 8.** That's however short the keys are, and counts those that are being saved, or have lapsed and aren't cleared yet. Other requests are answered as usual. The limit is `STET_MEMORY`, or else the container's or the machine's memory.

| `STET_MEMORY` | 16M | 32M | 64M | 512M |
|-|-|-|-|-|
| Keys that fit | 16,000 | 48,000 | 112,000 | 1,008,000 |

A folder can have more keys than fit, if it was filled under a higher limit or by an earlier build. None is dropped, and new ones are refused until enough have lapsed. But at around three times as many, they take all the memory. `renew` then gets `unavailable` too, and beyond that requests go unanswered, so start the server with a higher limit.

## Running it
- **Never give two servers the same number.** Nothing can check that for you.
- **Run `--init` once for each number, and never from a start script.** It creates the folder if need be, prints `set up server N` and exits. The store's warning that it has no data is normal then. A server only starts on a folder that's set up, so a wrong path or a volume that isn't mounted stops it. If `--init` is killed or its disk fails, run it again, and it either finishes or says whose the folder is. A folder that a server has run on needs no `--init`.
- **Keep the data folder.** It holds the keys and a ceiling, a quarter of a second above the latest batch when it's saved. Nothing above the saved ceiling is sent, and a restart carries on from it.
- **A folder is only safe to copy or move after a clean shutdown, and any other copy counts as an old one.** Stop the server with SIGTERM, check that it exited with 0, and copy every file. After a crash, first start it on the folder where it is, and stop it in that way. A journal that's cut short after a crash, or is copied without its `state.end`, can look just as a crash may leave it. The server then starts, without its latest keys, and can repeat identifiers. With `state.end`, a copy that lacks what that shutdown noted is refused with 4. Copy it again, and don't remove that file, as the store's message offers.
- **If the folder is lost, or is an old copy,** set up a new folder with a new number. The server can't recognize an old copy of its folder, or a number that was used before with another folder. The old number is only safe again once the clock has passed all that it issued.
- **A damaged folder is refused with 4, by `--init` too.** Unless you can copy it again, it counts as lost. That includes a folder whose journal, `state.0` and `state.1`, is gone or empty while `state.end`, `state.repeats` or `state.room` is left. It's left as it is, except that if one journal file is gone and the other is damaged further in, the store adds an empty one.
- **Some damage can't be told from a new folder, or from an `--init` that was cut short.** That's a folder that has lost its journal and those three files as well, or whose journal is back to before it had an owner, with `state.end` lost. An earlier build left that if it was started on an emptied journal. A start says that it isn't set up, and `--init` accepts it. So never answer that message with `--init` for a number that has been used.
- **If a batch was chosen while the clock was far ahead,** callers are told to wait after the clock is put right, until it nears that batch. The way out is to retire that number, and set up a new folder with a new number. Its identifiers will sort before those that were far ahead.
- **Listen only on a private network.** There's no sign-in or quota, so any caller can use up the server's identifiers for as long as it keeps asking, fill its room for keys, or find or renew another's key.

| Exit code | Meaning |
|-|-|
| 2 | A bad option, a folder that isn't set up, can't be read or is another server's, or `--init` on one that's already set up |
| 3 | The folder is in use |
| 4 | The folder is damaged |
| 1 | Any other failure |

## What's proved
These hold for every request, clock reading and hint.

**Batches, within one run of the server**
- A new batch has the size that was asked for, and the server's number. It sorts after the server's earlier batches and after its hint, so no identifier is issued twice.
- No identifier is further ahead than the limit, by the clock as it was read for that request. None is from an earlier millisecond than the clock's, or borrows more time than it has to.
- A caller only waits if no batch fits within the limit, and its request then changes nothing, in memory or on disk. The wait is just long enough, if the clock runs steadily and nobody else gets a batch first.
- A wait blames whichever of the server and the hint is further ahead, and that one would have caused a wait by itself.

**Across a crash**
- A batch from `next` is only sent once the store has shown, or has finished saving, a ceiling at or above it. A key's batch is only ever saved along with such a ceiling.
- No change lowers the ceiling, or changes or removes a folder's owner. The store also checks both at each write.
- The ceiling is only raised for a request's own batch, or the one that's being saved for its key, and to no more than 250 ms above it.
- A run makes just one issuer, the part that chooses batches. It has the number and the limit in the options, and starts from the saved ceiling of the folder that they name, which has to belong to that number already. Only requests use it.

So every new batch sorts after all that earlier runs sent. Each of those steps is proved, but no proof spans two runs, and they take the store's word that what it saved is still on disk. After a crash, the store may not notice that its file has been cut short (see Running it).

**Keys**
- A batch is only sent for a key once it's saved under that key.
- Until the clock reaches a saved key's end, nothing removes the key, changes its batch or its hint, or brings its end nearer. After that, it can be cleared, or its batch replaced by a later one.
- A `once` for a held key gets its batch if the count and the hint are the same, and `conflict` if they aren't. It issues nothing, and doesn't wait for the disk.
- `find` gives a held key's batch, and `unknown` for a key that has lapsed or was never saved. It issues and saves nothing.
- A key counts as new from its end on. Only a new key has a batch chosen for it, and only once checks have said that there's room and memory for it.
- A new key is only ever saved with the batch that was chosen for it, its request's hint, and an end that's `--keep` after the batch's time.

**Renewals**
- `until` is only sent once that end is saved under the key, with the batch that the key already had.
- That end is never nearer than the old one, or than SECONDS from the clock's millisecond. The renewal adds no more time than that, apart from rounding up to a millisecond.
- `renew` never issues an identifier.
- Where `find` would say `unknown`, so does `renew`, and it saves nothing. A held key gets `until`, unless the server can't save or has no memory to, or the key has another batch by then.

While a key or its renewal is being saved, or is in doubt after `unavailable`, the answers for it also depend on a list in memory, and how long they stay on it is only tested. It's proved that a key is held while its renewal is on that list, up to the renewal's end, even if its old entry is cleared from the disk. It's also proved that a batch is only sent on the list's word if the store has shown it under that key.

**Setting up**
- Without `--init`, a run never gives a folder an owner, and doesn't open its socket or issue anything until the store has shown that the folder is its own.
- `--init` gives a folder to the number in the options, if it has no owner, and never changes its ceiling. It only reports success once the store has saved that. It doesn't open the socket or issue anything.
- Nothing but the store writes or removes a file.

**Decoding and searching**
- An identifier decodes to the parts that were packed into it.
- Search bounds take in every identifier whose time is in the span, and no other. LOW is never above HIGH.

**Requests and replies**
- Every datagram that's received is read as src/grammar.stet says, which restates the protocol above. A valid request is accepted, a wrong one gets the error for what's wrong, and anything else gets no reply.
- Unless its task panics or is stopped, a request has exactly one reply handed to the socket. That goes to its sender, has its tag, and is the answer to that request.
- A batch that was chosen is only held back if the store failed to save, if there was no room to wait for the disk or to keep track of the save, or if the reply goes by another batch that was saved for the same key.
- A reply's identifiers have 19 digits, and its numbers and times are exact, except that a wait is rounded up to a whole millisecond, and a key's end is only written to the millisecond, in the years 0 to 9999.
- Reading a request, choosing a batch, working out bounds and writing a reply never panic.

## What's only tested
- That the ceiling and the owner reach the disk and are there after a restart, and that the steps above add up to one order across runs. The tests simulate kills, power failures and bad disks at each write, with the clock then set back. They also generate histories of hints, clock jumps and crashes, and kill the built server in the middle of bursts.
- That keys and their renewals are there after a restart, under the same simulated failures, and after the built server is killed with 100,000 of them.
- The list of keys that are being saved, which is in memory. It's what lets overlapping requests share one batch without issuing another, and it has to keep each batch under its own key for nobody else to be given it. It's also what keeps a key's batch and its room if the old end passes while a renewal is being saved.
- That a `once` for a lapsed key gets its new batch, and that the old one never comes back after `unknown`. The tests generate overlapping requests on a disk that fills, fails and hangs.
- Counting the keys that are held, once each, and so when the reply is `full`, and how soon unsaved keys give up their room.
- That keys can't use up the memory. Only the formula for how many fit is proved. The built server is filled at 16M, and kept under load while its keys lapse. slow/limits.py has longer runs, which the gate leaves out.
- That lapsed keys are cleared. Their effect on memory, disk and other requests' speed was measured by hand.
- Receiving datagrams, dropping those that are too long, handing each to the proved code once with the right `--keep` and `--max-keys`, and that a reply really leaves. It doesn't if its request has taken over 5 s.
- That no more requests wait for the disk than there's room for, and that others are answered meanwhile. Only the size of that room is proved: 8,000, or 8 for each MiB of the memory limit if that's fewer.
- Reading the command line, and how each error's word is spelled.
- That a damaged folder, or one with no store, is refused and left as it was, and that no crash gets a sound one refused. A run is proved to look before it opens a store, and to heed what it finds. But the look goes by the names and first lines of the store's files, which a new release of Stet could change.
- That a server starts on its own folder, refuses one that's in use and shuts down cleanly, and its exit codes.
