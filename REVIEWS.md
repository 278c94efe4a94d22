# Reviews

## 2027-01-08, at 7b8630b
One bug was found. All of this used the built program and real processes, mostly with short times and with `--warn-with`.

**Tried**
- Closing time under 22 settings of TZ, wrong times, a late warning, `keep` and `close` during its warning, and the end of its hour.
- Documents with odd names, very long paths and links, and ones that were renamed, replaced or held by an orphan. Processes that were stopped, oddly named or never waited for. Odd and very long arguments.
- A log and a profile that were cut short, a log that was rotated or locked, links in and to the data folder, and a killed sweeper.
- Warning programs that were missing, failed or printed without end. Twelve `close`s and twelve `keep`s at once, 150 sessions under `close --all`, and one session inside another.

**Not tried:** a real desktop or `notify-send`, a second account, sleep, and setting the clock.

### Bug: an application that's opened from inside another session is closed by that session's order
It's closed even if it's in use or has just been kept, and it can be asked to exit twice.

**Input.** Calibrate two silent applications, `files` and `editor`, with `--settle 2s --every 250ms --for 12s`. Start `run --grace 6s --warn-with true files …`. Have it start `run --grace 6s --warn-with true editor …` with the same data folder, as a file manager does when it opens a document through the desktop's launcher. `status` lists two sessions. Then run `close --all --uncalibrated`, in each of these cases:

| Case | The right answer, by NOTES.md | What the program did |
|-|-|-|
| The editor wakes 50 times a second, far above its own level | It stays open. No order overlooks a process that has a level of its own (rules 1 and 10) | `close` printed "can't be closed: it's in use" for the editor's session. The editor got SIGTERM 6 seconds later, and exited |
| The editor rests, and `keep` is run for its session a second after the order | It stays open (rules 9 and 10) | `keep` printed "has been kept", and `status` said "watching". The editor got SIGTERM 5 seconds later, and exited |
| The editor rests, and stays after SIGTERM, as if to ask about saving | It's asked once (rule 5) | It got SIGTERM twice, 0.2 seconds apart |

In the first two, the editor's last record says "no longer watched: the sweeper was stopped, and the application was left running", though it was closed (rule 6). In the first, the only warning was about `files`.

Staff are led to that option. While the editor's session lasts, an untouched `files` is never idle, `status` says "last active only in a process with no level", and a plain `close` refuses it as "in use".

### For the owner to decide
README.md or NOTES.md names each of these gaps. Each was seen, and could hurt a user.

**Work can be lost**
1. An application with a file mapped for writing, or whose open document had been replaced by another program, was closed. The records said "no document open for writing".
2. A window that wakes 60 times a second was closed while it got one key a second. Two a second kept it open.
3. At closing time, with `--every 10s` and `--grace 15s`, that window was closed while it got five keys a second. `run` accepts those times without a word.
4. An application with 200 threads and 500 descriptors took so long to search that, with `--every 1s`, its level was 1858 wakeups in place of 735. `calibrate` didn't mention it. Twenty keys a second then passed for rest, and only counted once it was warned.
5. Use of an application that large, begun during its last search, went unseen. It was asked to exit 1.9 seconds into that use.
6. A working process that started in place of a missing helper got that helper's level, and was closed. So was an application whose work was all in brief children that it doesn't wait for.
7. A `--warn-with` script's background dialog failed after the script had exited with 0. The session was closed with no warning on show.

**The room isn't cleared**

8. A session that was warned 13 seconds before closing time was asked to exit 49 seconds after it, with `--grace 60s`. This is the open question in NOTES.md.
9. An untouched, ticking application had grown to 200 threads and 500 descriptors since its calibration at `--every 1s`. The search for each warning made the next sample longer, which canceled the warning as "in use again". It wasn't closed or left for staff.
10. A warning that failed once at closing time wasn't tried again, even when the session's own `--idle` had passed.

## 2027-01-08, a second review, at f9fddf4
Six bugs were found, and the last two are small. None of the six closed an application that was in use or held a document, though gap 11 did close one in use. All of this used the built program and real processes, mostly with short times and `--warn-with true`.

**Tried**
- Untouched applications with brief children, brief threads, children that pile up and a helper that starts late. An application that dies in calibration, and one that leaves up to 600 orphans a second.
- 24 kinds of descriptor, among them documents that were hard-linked, locked or leased, and the kernel's nameless files.
- The arguments, variables and limits that the application gets. A sweeper that starts with signals ignored or blocked, or its streams closed.
- A stand-in for `notify-send` that's dismissed, is pressed, crashes or ignores SIGINT. 1,620 warnings in one session.
- Closing time as the clocks go forward and back, enormous times, a link in place of `keep`'s file, and a data folder that's replaced.

**Not tried:** a real desktop or `notify-send`, a second account, sleep, setting the clock, and a full disk.

### Bug 1: an untouched application that regularly runs a brief child is never warned
**Input.** These times are a tenth of the defaults, so this stands for an application that runs a short command every 30 seconds. Calibrate it with `--settle 3s --every 500ms --for 3m`, and run it with `--idle 3m --grace 30s`.

    import subprocess, time
    t = time.monotonic()
    for _ in range(400):
        t += 3.01
        time.sleep(t - time.monotonic())
        subprocess.run(["sleep", "0.02"])

**The right answer.** It's warned after 3 minutes, and then asked to exit (rule 8). It does just what it did some thirty times in each half of its calibration, and README.md lets a child that comes and goes "do as much as such a child did in calibration".

**What it did.** In three runs of three, its idle time restarted every 2½ minutes. After 15 minutes it was still "watching", with "last active only in a process with no level", and its only record was `started`. Nor was it warned with a thread that sleeps for 1 ms thirty times in place of the child. `status` then gave no hint.

### Bug 2: an untouched application whose exited children pile up is never warned
**Input.** The same options, with this:

    import os, time
    for _ in range(200):
        time.sleep(6)
        os.posix_spawn("/bin/date", ["date"], {})

**The right answer.** It's warned after 3 minutes, and then asked to exit (rule 8), as it was with `os.wait()` added to the loop. Each child does what those in calibration did, and none "goes on ticking".

**What it did.** Its idle time restarted at least every 96 seconds. After 15 minutes it was still "watching", and its only record was `started`.

### Bug 3: a calibration whose application has died reports success, and replaces a good profile
**Input.** `window` wakes 60 times a second. Calibrate `sh -c 'sleep 100 & exec ./window'` with `--settle 1s --every 250ms --for 12s`. A session with `--idle 4s --grace 4s` is now closed on time. Calibrate it again, and have `window` die of a signal after 4 seconds, while its silent helper stays.

**The right answer.** The calibration fails, as it does with no helper: "the application exited before it was calibrated". At the least, staff are told that the launched process died.

**What it did.** It said "is calibrated", exited with 0 and saved over the good profile. The next untouched session was still "watching; idle for 0 seconds" after 40 seconds (rule 8), and `close` refused it as "in use".

### Bug 4: once the data folder is replaced, a session "isn't being watched", and is closed anyway
**Input.** Run a calibrated, silent application with `--idle 2s --grace 5s`. While it's warned, rename the data folder and put a copy in its place, as when a backup is restored. Then run `status`, `keep` and `close --all`.

**The right answer.** Either the session is listed and can be kept, or it really isn't watched, and stays open.

**What it did.** `status` and `close --all` printed nothing, and exited with 0. `keep` said that the session "isn't being watched". About 3 seconds later it was asked to exit, with its records in the new folder.

### Bug 5: a stream of orphans holds up the samples, and takes half a processor
**Input.** Run an uncalibrated application with the default options. For 50 seconds it forks twice, 300 times a second, and both new processes exit at once. A batch of `(job &)` in a shell leaves such orphans. Run `keep` again and again meanwhile.

**The right answer.** A sample every 5 seconds, at a cost near that for 200 orphans a second, which was 1.7 seconds of CPU time in all.

**What it did.** The sweeper used 26 seconds of CPU time, in both of two runs. `keep` took up to 13 seconds to answer.

### Bug 6: secret memory counts as a document
**Input.** A calibrated, silent application holds a descriptor from `memfd_secret(0)`, and no file.

**The right answer.** It's warned and asked to exit, as it was with `memfd_create`. By NOTES.md, a file with no name in any folder isn't a document.

**What it did.** "left for staff: it's idle, but has a document open for writing".

### For the owner to decide
Each of these was seen, and could hurt a user. README.md or NOTES.md gives the rule behind all but the last.

11. No helper has its level until the last one has started. A wrapper script started a ticking window at once, and a silent helper after 20 seconds. Eight seconds in, `close --uncalibrated` closed a copy whose window was waking at twenty times its resting rate. The same order was refused at 32 seconds. An untouched copy with `--idle 4s` wasn't warned for 25 seconds. `calibrate` didn't mention the delay.
12. An application whose first thread has exited is left for staff, and no order can close it. Nor can one close an application that stayed after its request to exit.
13. The application doesn't get the standard input of `run`, or its other descriptors. `echo hi | sweeper run x tee FILE` left FILE empty, and `sweeper run x cp <(echo hi) FILE` made no file, said nothing and exited with 0. NOTES.md only says that it has no terminal, and that its output is discarded.
