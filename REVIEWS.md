# Reviews

## 2027-01-08, at 7b8630b
One bug was found. All of this used the built program and real processes, mostly with short times and with `--warn-with`.

**Tried**
- Closing time under 22 settings of TZ, wrong times, a late warning, `keep` and `close` during its warning, and the end of its hour.
- Documents with odd names, very long paths and links, and ones that were renamed, replaced or held by an orphan. Processes that were stopped, oddly named or never waited for. Odd and very long arguments.
- A log and a profile that were cut short, a log that was rotated or locked, links in and to the data folder, and a killed sweeper.
- Warning programs that were missing, failed or printed without end. Twelve `close`s and twelve `keep`s at once, 150 sessions under `close --all`, and one session inside another.

**Not tried:** a real desktop or `notify-send`, a second account, sleep, and setting the clock.

### Bug: an application that's opened from inside another session is closed by that session's order
It's closed even if it's in use or has just been kept, and it can be asked to exit twice.

**Input.** Calibrate two silent applications, `files` and `editor`, with `--settle 2s --every 250ms --for 12s`. Start `run --grace 6s --warn-with true files …`. Have it start `run --grace 6s --warn-with true editor …` with the same data folder, as a file manager does when it opens a document through the desktop's launcher. `status` lists two sessions. Then run `close --all --uncalibrated`, in each of these cases:

| Case | The right answer, by NOTES.md | What the program did |
|-|-|-|
| The editor wakes 50 times a second, far above its own level | It stays open. No order overlooks a process that has a level of its own (rules 1 and 10) | `close` printed "can't be closed: it's in use" for the editor's session. The editor got SIGTERM 6 seconds later, and exited |
| The editor rests, and `keep` is run for its session a second after the order | It stays open (rules 9 and 10) | `keep` printed "has been kept", and `status` said "watching". The editor got SIGTERM 5 seconds later, and exited |
| The editor rests, and stays after SIGTERM, as if to ask about saving | It's asked once (rule 5) | It got SIGTERM twice, 0.2 seconds apart |

In the first two, the editor's last record says "no longer watched: the sweeper was stopped, and the application was left running", though it was closed (rule 6). In the first, the only warning was about `files`.

Staff are led to that option. While the editor's session lasts, an untouched `files` is never idle, `status` says "last active only in a process with no level", and a plain `close` refuses it as "in use".

### For the owner to decide
README.md or NOTES.md names each of these gaps. Each was seen, and could hurt a user.

**Work can be lost**
1. An application with a file mapped for writing, or whose open document had been replaced by another program, was closed. The records said "no document open for writing".
2. A window that wakes 60 times a second was closed while it got one key a second. Two a second kept it open.
3. At closing time, with `--every 10s` and `--grace 15s`, that window was closed while it got five keys a second. `run` accepts those times without a word.
4. An application with 200 threads and 500 descriptors took so long to search that, with `--every 1s`, its level was 1858 wakeups in place of 735. `calibrate` didn't mention it. Twenty keys a second then passed for rest, and only counted once it was warned.
5. Use of an application that large, begun during its last search, went unseen. It was asked to exit 1.9 seconds into that use.
6. A working process that started in place of a missing helper got that helper's level, and was closed. So was an application whose work was all in brief children that it doesn't wait for.
7. A `--warn-with` script's background dialog failed after the script had exited with 0. The session was closed with no warning on show.

**The room isn't cleared**

8. A session that was warned 13 seconds before closing time was asked to exit 49 seconds after it, with `--grace 60s`. This is the open question in NOTES.md.
9. An untouched, ticking application had grown to 200 threads and 500 descriptors since its calibration at `--every 1s`. The search for each warning made the next sample longer, which canceled the warning as "in use again". It wasn't closed or left for staff.
10. A warning that failed once at closing time wasn't tried again, even when the session's own `--idle` had passed.
