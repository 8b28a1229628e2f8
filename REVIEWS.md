# Reviews

## 2027-01-08, at b50ec14 (after `renew`)
Two bugs, both seen on the built server, as server 7.

### Bug 1. A journal that's cut short after a crash is accepted, and identifiers are issued twice
Input, on a new folder with the default options, where H is an identifier 900 ms ahead of the clock:
1. Send `once a 1`. Note where its record ends in `state.0`, which was at byte 1544.
2. `once b 1 after H` gets 1061649661036621824, and `renew a 604800` gets an `until` a week away.
3. Kill the server with SIGKILL, cut `state.0` to 1544 bytes, as an interrupted copy might, and start it again at once.
4. Send `find b`, `once c 1 after H` and `renew a 1`.

**Right answer:** exit code 4, which README.md gives for a damaged folder. That's what such a cut gets after SIGTERM. SPEC.md says that no identifier goes to two requests "even after a crash", and rules 1 and 11 to 14 rest on this file.

**What it did:** it started, and logged nothing. `find b` got `unknown`, `once c` got **b's identifier**, and `a` was back to its old end. A cut inside a record also starts, and only logs that the few bytes of that record were removed. A journal of 60,000 keys that was cut in half started in that way, without its latest keys. Only a cut into the file's first 1,453 bytes was refused.

It takes damage from outside, as well as a crash. Identifiers only repeat if the clock hasn't passed the lost ones, but the keys are lost either way. README.md warns of an old copy of the folder, and not of this. If it can't be detected, README.md should say so.

### Bug 2. After a renewal fails, a key that's been called `unknown` comes back
Input, with `--keep 3s`. The syncs were failed with `strace -e inject=fdatasync:error=EIO`. A scene with `set_disk_fault(:error)` gives the same replies.

| Time | Request | Reply |
|-|-|-|
| 0 s | `once a 1` | batch A |
| 2.3 s | `renew a 604800`, as syncs begin to fail for 2 s | `error unavailable` |
| 7.3 s | `find a` | batch A |
| | `once b 1` | a new batch |
| | `find a` | **`unknown`** |
| | `renew a 604800` | **`unknown`** |
| | `once a 2` | **`error conflict`** |
| | `find a` | **batch A** |
| | `renew a 1` | `until`, a week away |

**Right answer:** the ticket lets the key be renewed or not, but it has to be one of them. If it's renewed or still in doubt, NOTES.md says that `find` gives its batch and that it can be renewed again. If it has lapsed, `once a 2` gets a new batch, since "A lapsed key isn't brought back", and "Sending `once` again still doesn't renew a key".

**What it did:** another caller's new key made `a` unknown, with the disk healthy and the clock steady. So the caller who asked again, as README.md says to, was told that its key was gone. Then a `once` that was itself refused brought the key back for a week. In the scene, that outlasted a power failure.

### For the owner to decide
README.md or NOTES.md names each of these, and each was tried. The gaps that the owner has already settled are left out.
- **Nothing can release or shorten a key.** After `renew a 2592000`, `renew a 1` still gets the end that's 30 days away. A caller who renews every key keeps the server `full` for that long, even through a restart with `--keep 1s`. The ticket could also mean that `renew a 1` ends it in a second. This is the open question in NOTES.md.
- **A clock that leaps ahead ends even a renewed key.** The clock was put 40 days ahead for 3 s, and then put right. A key that had been renewed was gone, and `once` gave it a second identifier with no warning.
- **A copy of a folder repeats identifiers.** A folder and its copy gave the same one for the same hint, and neither logged anything.

### What else was tried, with nothing found
- Odd words, whitespace and bytes, the limits of SECONDS, identifiers and times, and `--keep` from 1 µs to 7 days.
- About 600,000 overlapping `once`, `find` and `renew` requests on 300 short-lived keys, through kills and slow or failing syncs. No told key changed its batch or lapsed early, no identifier was shared, and `--max-keys` held.
- Renewals that were read just before the old end, behind up to 4,000 new keys and a slow sync.
- A million keys, of which all but 20,000 renewed ones lapsed while the server was down. It started in 2 s, and no reply took over 7 ms while it cleared them.
- Filling 32 and 64 MiB of memory with keys, renewing them all three times, and restarting.
- Removing each of the store's files or flipping a bit in it, moving or replacing the folder while in use, and a second server through a link.
- Two slips in a scratch copy, which `stet prove` passed: a lapsed key that keeps its old batch, and requests that are handed the wrong `--keep`. README.md now lists both jobs as only tested.
