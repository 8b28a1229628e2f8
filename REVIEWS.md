# Reviews
The ticket "Five faults with memory, folders and disks" dealt with bugs 1 to 3, and the owner has settled the rest. README.md has the limits that remain.

## 2027-01-08, at b50ec14 (after `renew`)
Two bugs, both seen on the built server, as server 7.

### Bug 1. A journal that's cut short after a crash is accepted, and identifiers are issued twice
Input, on a new folder with the default options, where H is an identifier 900 ms ahead of the clock:
1. Send `once a 1`. Note where its record ends in `state.0`, which was at byte 1544.
2. `once b 1 after H` gets 1061649661036621824, and `renew a 604800` gets an `until` a week away.
3. Kill the server with SIGKILL, cut `state.0` to 1544 bytes, as an interrupted copy might, and start it again at once.
4. Send `find b`, `once c 1 after H` and `renew a 1`.

**Right answer:** exit code 4, which README.md gives for a damaged folder. That's what such a cut gets after SIGTERM. SPEC.md says that no identifier goes to two requests "even after a crash", and rules 1 and 11 to 14 rest on this file.

**What it did:** it started, and logged nothing. `find b` got `unknown`, `once c` got **b's identifier**, and `a` was back to its old end. A cut inside a record also starts, and only logs that the few bytes of that record were removed. A journal of 60,000 keys that was cut in half started in that way, without its latest keys. Only a cut into the file's first 1,453 bytes was refused.

It takes damage from outside, as well as a crash. Identifiers only repeat if the clock hasn't passed the lost ones, but the keys are lost either way. README.md warns of an old copy of the folder, and not of this. If it can't be detected, README.md should say so.

### Bug 2. After a renewal fails, a key that's been called `unknown` comes back
Input, with `--keep 3s`. The syncs were failed with `strace -e inject=fdatasync:error=EIO`. A scene with `set_disk_fault(:error)` gives the same replies.

| Time | Request | Reply |
|-|-|-|
| 0 s | `once a 1` | batch A |
| 2.3 s | `renew a 604800`, as syncs begin to fail for 2 s | `error unavailable` |
| 7.3 s | `find a` | batch A |
| | `once b 1` | a new batch |
| | `find a` | **`unknown`** |
| | `renew a 604800` | **`unknown`** |
| | `once a 2` | **`error conflict`** |
| | `find a` | **batch A** |
| | `renew a 1` | `until`, a week away |

**Right answer:** the ticket lets the key be renewed or not, but it has to be one of them. If it's renewed or still in doubt, NOTES.md says that `find` gives its batch and that it can be renewed again. If it has lapsed, `once a 2` gets a new batch, since "A lapsed key isn't brought back", and "Sending `once` again still doesn't renew a key".

**What it did:** another caller's new key made `a` unknown, with the disk healthy and the clock steady. So the caller who asked again, as README.md says to, was told that its key was gone. Then a `once` that was itself refused brought the key back for a week. In the scene, that outlasted a power failure.

### For the owner to decide
README.md or NOTES.md names each of these, and each was tried. The gaps that the owner has already settled are left out.
- **Nothing can release or shorten a key.** After `renew a 2592000`, `renew a 1` still gets the end that's 30 days away. A caller who renews every key keeps the server `full` for that long, even through a restart with `--keep 1s`. The ticket could also mean that `renew a 1` ends it in a second. This is the open question in NOTES.md.
- **A clock that leaps ahead ends even a renewed key.** The clock was put 40 days ahead for 3 s, and then put right. A key that had been renewed was gone, and `once` gave it a second identifier with no warning.
- **A copy of a folder repeats identifiers.** A folder and its copy gave the same one for the same hint, and neither logged anything.

### What else was tried, with nothing found
- Odd words, whitespace and bytes, the limits of SECONDS, identifiers and times, and `--keep` from 1 µs to 7 days.
- About 600,000 overlapping `once`, `find` and `renew` requests on 300 short-lived keys, through kills and slow or failing syncs. No told key changed its batch or lapsed early, no identifier was shared, and `--max-keys` held.
- Renewals that were read just before the old end, behind up to 4,000 new keys and a slow sync.
- A million keys, of which all but 20,000 renewed ones lapsed while the server was down. It started in 2 s, and no reply took over 7 ms while it cleared them.
- Filling 32 and 64 MiB of memory with keys, renewing them all three times, and restarting.
- Removing each of the store's files or flipping a bit in it, moving or replacing the folder while in use, and a second server through a link.
- Two slips in a scratch copy, which `stet prove` passed: a lapsed key that keeps its old batch, and requests that are handed the wrong `--keep`. README.md now lists both jobs as only tested.

## 2027-01-08, at 9d00020 (a second look)
One new bug, seen on the built server, as server 7. The code hasn't changed since the review above, whose bugs weren't tried again.

### Bug 3. When keys fill its memory limit, the server crashes
Input, on a new folder with the default options and a healthy disk:
1. Start the server with `STET_MEMORY=16M` in its environment.
2. From one caller, send `once KEY 1` with a new key of 64 characters each time, and wait for each reply.

**Right answer:** README.md says "A new key gets `unavailable` once three quarters of the memory limit is in use". So the server should refuse new keys, and go on answering `next`, `find` and the rest.

**What it did:** after about 67,000 keys and a few `unavailable`, a request got no reply, and **the server exited with 101**, which README.md doesn't list. That happened in all four runs. Its log has `task stopped: Memory`, and then `stopped: the long-running work that it started was stopped`. It starts again, but in each of three restarts the same caller crashed it again within 2,000 keys and 6 s.

Larger limits crash too, when the caller keeps many requests in flight and goes on after `unavailable`:

| `STET_MEMORY` | Options | In flight | Syncs, once keys are refused | Runs that exited with 101 |
|-|-|-|-|-|
| 24M | The defaults | 1,000 | Normal | 1 of 2 |
| 32M | `--max-keys 1000000 --keep 40s` | 1,000 | Normal | 2 of 2, as the first keys lapsed |
| 64M | `--max-keys 1000000`, and `--keep` of 50s to 61s | 1,000 | 200 ms slower, by strace | 2 of 3, as the first keys lapsed |
| 64M | `--max-keys 1000000 --keep 60s` | 1,000 | Normal | 0 of 2 |
| 128M | `--max-keys 1000000 --keep 100s` | 2,000 | Normal | 0 of 1 |

It takes a memory limit that's too small for `--max-keys`, which the server accepts at its start. Every key that a caller had been told of was still there after the restarts that were checked.

### For the owner to decide
README.md or NOTES.md names each of these, and each was tried.
- **A folder that has lost both journal files is taken for one that was never set up.** With `state.0` and `state.1` removed or emptied, and the store's other files still there, a start exits with 2 and "isn't set up", and not with 4. `--init` then accepts the old number, and `once b` got the identifier that `once a` had been given with the same hint. The message does say to use `--init` only for an unused number. If the files were emptied, the refused start also writes new ones and removes `state.end`, so the damage no longer shows.
- **A write that hangs holds up every request.** With one write delayed by 3 s, a `decode` took 2.8 s.
- **Keys that a bad disk refused keep their room after it's well again.** With `--max-keys 1000`, after 10 s of failing syncs, new keys got `full` for another 5 s, though only 325 had been given out.

### What else was tried, with nothing found
- 55 kills and shutdowns under `once`, `renew` and `next`, of which 21 came while the journal was being rewritten. No identifier was repeated or out of order, and none of the keys and renewals that were checked was lost.
- Removing either journal file before, during and after a rewrite. Emptying, zeroing or swapping them, and then `--init`. Replacing the journal with its own copy while it's in use.
- Writes and syncs that fail for 20 to 100 s under load, as a full, broken or read-only disk's would, and a start on a full disk.
- A second server on the same port, `STET_TAKE_OVER`, other signals, an empty datagram, and callers that leave before their replies.
- Very long, very short and misspelled `--keep` and `--max-ahead`, through a restart, and spans with odd offsets, dates and leap seconds.
