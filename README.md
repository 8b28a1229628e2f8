# idserver
This is a UDP server for services that need to number things, such as loan applications and events, without sharing a database. It issues batches of identifiers that sort by time, and keeps them unique and in order through bursts, crashes and a clock that jumps back. Servers share nothing, so you can run up to 1,024, each with its own number and folder.

## Try it
Run this in bash, from the project's folder. It sets up a data folder, starts a server in the background, asks it a few things and shuts it down.

    stet build
    tmp/main --init --server 7 --data data    # only the first time
    BACKUP_SENT=none tmp/main --listen 127.0.0.1:7400 --server 7 --data data &
    server=$!
    sleep 1

    exec 3<> /dev/udp/127.0.0.1/7400
    ask() { echo "$*" >&3; timeout 5 head -n 1 <&3; }

    ask a next 100                      # a ids FIRST LAST
    ask b once app-1 3                  # b ids FIRST LAST
    ask c once app-1 3                  # the same batch again
    ask d renew app-1 604800            # d until TIME, a week from now
    ask e decode 1061577503539228714    # e parts 2027-01-08T09:30:00.000Z 7 42

    kill $server; wait $server

| Option | Meaning | Default |
|-|-|-|
| `--server N` | The server's number, from 0 to 1023 | |
| `--data PATH` | Its folder | |
| `--listen HOST:PORT` | Where callers send their requests | |
| `--max-ahead TIME` | How far an identifier's time may run ahead of the clock | 1s |
| `--keep TIME` | How long a key is held, from the time in its batch | 24h |
| `--max-keys N` | How many keys may be held, from 1 to 1,000,000 | 100,000 |

## The protocol
An identifier fits in a signed 64-bit column. From its highest bits, it has 41 for the milliseconds since 2019-01-01 UTC, 10 for the server and 12 for a counter. That gives each server 4,096 in each millisecond, until September 2088. Replies write it in 19 digits, so it sorts as text too. Keep it as a string in JavaScript, which would round it.

A request is one datagram of words, up to 512 bytes. It begins with a tag that you choose, of up to 64 printable ASCII characters, and the reply is one line that begins with the same tag. The table leaves the tags out. Any other datagram gets no reply.

| Request | Reply | Meaning |
|-|-|-|
| `next COUNT` or `next COUNT after ID` | `ids FIRST LAST` | Every number from FIRST to LAST is yours, and sorts after ID, your *hint*. COUNT is from 1 to 4096. |
| | `wait MS server` | A burst, a restart or a clock that jumped back has put this server at `--max-ahead`. Ask again in MS milliseconds, or ask another server. |
| | `wait MS hint` | Your hint is too far ahead of the clock to follow yet. |
| `once KEY COUNT` or `once KEY COUNT after ID` | As for `next` | A new key gets a batch, and is then *held* with it. A held key gets the same batch again, whoever asks, and issues nothing. |
| | `error conflict` | The key is held with another count or hint. A missing hint differs from 0. |
| | `error full` | The key is new, and `--max-keys` others are held. |
| `find KEY` | `ids FIRST LAST` or `unknown` | This gives the key's batch if it's held, and changes nothing. |
| `renew KEY SECONDS` | `until TIME` or `unknown` | A held key is now held for at least the next SECONDS, from 1 to 2,592,000 (30 days). TIME is its end. Any other key is `unknown`, and nothing changes. |
| `decode ID` | `parts TIME SERVER COUNTER` | This is what's packed in ID, whether or not it was ever issued. |
| `bounds FROM UNTIL` | `range LOW HIGH` | Search with `BETWEEN LOW AND HIGH` for any server's identifiers whose time is at or after FROM, and before UNTIL. Times are in RFC 3339, and are read to the nanosecond. |
| | `empty` | No identifier could have such a time. |
| Any of those | `error WORD` | WORD is `bad_request`, `bad_key`, `bad_count`, `bad_seconds`, `bad_id`, `bad_time`, `bad_span` (it ends before it starts), `exhausted` (the batch would be past 2088) or `unavailable` (the server can't save, or is short of memory, so try later). |

Datagrams can be lost or repeated, so **give each request a new tag, and use only the first reply that has it.** After no reply, or `unavailable`, ask again. A `next` then gets a new batch. A `once` or a `renew` may have taken effect or not, and sending it again settles that.

The time in an identifier can be later than its issue by as much as `--max-ahead`. To find all that were issued in a span, add that much to its end.

### Keys
A key names what you're numbering, so that a retry gets the same identifiers. It's 1 to 64 printable ASCII characters, and case matters. A key's batch, or its new end, is on disk before anyone is told of it.

A key *lapses* when the clock reaches its end, and is new from then on. Only `renew` moves that end, and only later, so neither asking again nor a restart with another `--keep` does. Anyone may renew a held key, even while the server is `full` or `next` has to wait. No key is dropped to make room, even on a restart with lower limits. Lapsed keys don't count toward `--max-keys`, and keys that a bad disk failed to save stop counting within 3 s of its being well.

**Always send a key to the same server, even after a wait,** since another would give it another batch. Keys are lost with their folder. A clock that leaps ahead can end them early, and putting it right may not bring them back.

## Limits
The memory limit is `STET_MEMORY`, or else the container's or the machine's memory. **A new key gets `unavailable` once the server has 2,000 keys for each whole MiB after the first 8,** which is 16,000 at 16M, 112,000 at 64M and 1,008,000 at 512M. That's however short they are, and counts those that are being saved, or have lapsed and aren't cleared yet. Other requests are answered as usual.

A folder that was filled under a higher limit, or by an earlier build, can have more keys than fit. At around three times as many, `renew` gets `unavailable` too, and beyond that requests go unanswered, so start the server with a higher limit.

Up to 8,000 requests may wait for the disk at once, or 8 for each MiB if that's fewer, and any more get `unavailable`. One that waits for over 5 s gets no reply.

These sizes were measured on one machine. The folder is a journal that's rewritten now and then, so give it five times this room, or twelve if keys come and go, or are renewed, without a pause.

| Keys of 64 characters | The server's memory | Its folder | A start takes |
|-|-|-|-|
| None | 6 MB | 1.3 MB | |
| 100,000 | 30 MB | 14 MB | 0.3 s |
| 1,000,000 | 210 MB | 130 MB | 3 s |

## Running it safely
**Never give two servers the same number.** Nothing can check that for you.

**Listen only on a private network.** There's no sign-in or quota, so any caller can use up the server's identifiers for as long as it keeps asking, fill its room for keys, or find or renew another's key.

**Run `--init` once for each number, and never from a start script.** It creates the folder if need be, prints `set up server N` and exits. Its warning that the store has no data is normal. If it's killed or its disk fails, run it again. A server only starts on a folder that's set up, so a wrong path or a missing volume stops it. A folder that an earlier build has run on needs no `--init`, but a build from before keys refuses a folder that has any.

**Keep the data folder.** It holds the keys and a *ceiling*, which is saved a quarter of a second above the latest batch. Nothing above it is sent, and a restart carries on from it. If the folder is lost, or you only have an old copy, set up a new folder with a new number. The server can't recognize an old copy or a number that was used with another folder, and the old number is only safe again once the clock has passed all that it issued.

**Only copy or move a folder after a clean shutdown.** Stop the server with SIGTERM, check that it exited with 0, and copy every file. After a crash, first start it where it is, and then stop it in that way. Any other copy counts as an old one. The server may start on it without its latest keys, and repeat identifiers, since a journal that's cut short after a crash, or lacks its `state.end`, can look just as a crash leaves it.

**Set `BACKUP_SENT=none`.** Without that variable, each start logs a notice from the store's library, which suggests copying the running store as a backup. Don't follow it, since such a backup is an old copy too. The setting only silences the notice.

**A damaged folder counts as lost, unless you can copy it again.** It's refused, by `--init` too. That includes a copy that lacks writes which its `state.end` noted, so don't remove that file, as the store's message offers. It also includes a folder whose journal, `state.0` and `state.1`, is gone or empty while `state.end`, `state.repeats` or `state.room` is left. The folder stays as it is, except that the store adds an empty journal file if one is gone and the other is damaged further in.

**Never answer "isn't set up" with `--init` for a number that has been used.** A folder looks new if it has lost its journal and those three files too. So does one that has lost `state.end` and whose journal is back to before it had an owner, which an earlier build could leave.

**If a batch was chosen while the clock was far ahead,** callers have to wait after it's put right, until it nears that batch. The way out is a new folder with a new number, whose identifiers will sort before those that were far ahead.

| Exit code | Meaning |
|-|-|
| 0 | The server shut down cleanly, or `--init` set the folder up. |
| 1 | Something else failed. For example, the address and port are in use, or `--init` can't make its folder because `--data` is an ordinary file. |
| 2 | An option is bad, or `--init` was given a folder that's already set up. Or a start was given a `--data` that isn't set up, is an ordinary file, can't be read or is another server's. |
| 3 | The folder is in use. |
| 4 | The folder is damaged. |

## What's proved, and what's only tested
`stet prove` checks the proofs, which hold for every request, hint and clock reading. `stet test --scripts` runs the tests, which simulate kills, power failures and bad disks at each write, and also load and kill the built server. slow/limits.py has longer runs.

**Batches.** It's proved that within one run, a new batch has the size that was asked for and the server's number, sorts after its hint and all earlier batches, and is no further ahead of the clock than `--max-ahead`. A caller only waits if no batch fits, for no more milliseconds than it has to, and its request then changes nothing.

**Crashes.** It's proved that a batch is only sent under a ceiling that the store has saved, that the ceiling never falls, and that a run starts from it. No proof spans two runs, so it's only tested that what the store saved is there after a restart, and that the order carries on.

**Keys.** It's proved that a batch or a new end is only sent once it's saved under that key, and that nothing removes a saved key, changes its batch or shortens it before its end. `find` gets a held key's batch, and so does a `once` with the same count and hint. A renewal that succeeds gives at least the time that was asked for, and none issues anything. While a key is being saved, its answers also rest on a list in memory. That list is mostly only tested, and so is what depends on it: that overlapping requests share one batch which no other key gets, and that a batch never comes back after `unknown`. Counting keys, clearing them and giving a lapsed one its new batch are only tested too.

**Requests and replies.** It's proved that each datagram is read as the protocol says, that decoding and search bounds are exact, and that none of that panics. Unless its task panics or is stopped, a request has exactly one reply handed to the socket, which has its tag and is the answer to it. Receiving and sending datagrams, reading the command line and the spelling of errors are only tested.

**Folders.** It's proved that only `--init` gives a folder its owner, that the owner never changes, and that a server only listens once the store has shown that the folder is its own. Recognizing a damaged folder is only tested, as are the exit codes. It goes by the names and first lines of the store's files, which a new release of Stet could change.

**Memory.** Only the formulas for how many keys fit and how many requests may wait are proved. It's tested that the server keeps to them, and that keys can't use up its memory.
