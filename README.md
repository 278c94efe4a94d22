# Abandoned Application Sweeper
Learns each application's idle background activity, and closes sessions that appear abandoned, after a warning and a chance to keep them. It's for the Linux computers in a library.

It watches only what it launched: the application and every process that descends from it, except for another session's. It looks at each one's CPU time, bytes read and written, and wakeups, and at whether it has a file open for writing.

## Try it
`stet build` writes the program to tmp/main. This calibrates a shell loop that ticks, and then sweeps it, in about 20 seconds:

    cp tmp/main tmp/sweeper && cd tmp
    printf '#!/bin/sh\necho "$1" >&2\n' > warn && chmod +x warn
    ./sweeper --data demo calibrate --settle 1s --for 12s --every 500ms clock sh -c 'while sleep 0.1; do date; done'
    ./sweeper --data demo run --idle 3s --grace 3s --warn-with ./warn clock sh -c 'while sleep 0.1; do date; done'
    cat demo/records.log

## Commands
| Command | What it does |
|-|-|
| `calibrate NAME PROGRAM…` | Launches the application, learns its resting pattern and asks it to exit. Don't touch it meanwhile. It waits for `--settle` (30s), and then samples `--every` 5s `--for` 30m. Only what it sees in both halves of that time counts as rest |
| `run NAME PROGRAM…` | Launches the application and watches it until all of its processes have gone. Put this in the desktop's launchers. After `--idle` (30m) at rest it's warned, and after `--grace` (5m) more its processes are sent SIGTERM. For `--closing-time`, see Closing time, below |
| `status` | Lists the sessions that are being watched, with their numbers and idle times, and says which are left for staff and why |
| `keep NUMBER` | Cancels a session's warning and starts its idle time again. It answers at the session's next sample |
| `close NUMBER`, `close --all` | Has a session, or every one, warned at its next sample whatever its idle time, and asked to exit after its whole `--grace`. See Orders, below |

**Before you calibrate an application,** know that the sweeper can't see unsaved work that's only in memory. Many editors close a document once they've read it, so such a session is warned and asked to exit like any other. The same goes for a file that's mapped for writing, which isn't a document once its descriptor is closed. Don't calibrate an application that would lose work at SIGTERM, unless you accept that.

A calibration fails, and leaves the saved profile as it was, if the launched process ends after `--settle`, or ends earlier by a signal or with a code other than 0. A launcher may exit with 0 during `--settle` and leave the application running. **A helper's death can go unnoticed,** and so can that of an application that a launcher has left, since it counts as a helper.

If `status` or records.log says that an application has no usable calibration, calibrate it again. That includes every profile from before processes had levels of their own.

Options go before NAME, which is a name of your choice for the application. The exit code is 1 for a failure and 2 for a wrong command line.

Profiles and records.log are in /var/lib/sweeper, or the folder that `--data` names. The visitors' account has to be able to write there. Staff use that account, or root for `status`, `keep` and `close`. **Keep that folder on the computer's own disk.** If it hangs, as a network folder can, `run` waits for it, and the application doesn't start meanwhile.

If the folder is moved, replaced or cleared, so that `status` and `keep` can't find a session, that session isn't warned or asked to exit, and any warning or order that it had is canceled. Within two samples of a usable folder being there, it's listed again under its number, and its idle time starts again. A session that has started doesn't create a missing data folder, and its records wait until there is one.

A visitor keeps a session by using it, or by the warning's Keep button. The warning is shown by `notify-send` (0.7.10 or later). A `--warn-with` program gets the message as its argument instead. It keeps the session by printing anything on standard output, and exits with a code other than 0 if it couldn't show the message. Whatever it starts may stay until the warning is over, and is stopped then. It shouldn't take the keyboard's focus, since the application would react, and that counts as use.

A session is left for staff if it has a document open for writing, isn't calibrated, has a process that can't be read, can't be warned or recorded, or ignores the request to exit. NOTES.md says what counts as a document.

## One session inside another
A session that another starts through `run`, as a file manager may, is separate from it, even if they have different data folders. Its processes and its sweeper don't count toward the outer session's activity, helpers or documents, and don't get that session's request. The outer session ends when its own processes have gone. The inner one's starting and ending may each count as activity there. If the inner sweeper stops, what it leaves running belongs to the outer session.

## Closing time
`run --closing-time 20:00` clears the room at that time each day, by the computer's local 24-hour clock. From `--grace` before it until an hour after it, a session needs only one minute of idle time, or its `--idle` if that's less. The idle time that it already has counts. So one that was left at 19:40 gets the usual warning at 19:55, and is asked to exit at 20:00, or up to four samples later.

**Every warning lasts its whole `--grace`.** A session that's warned at 19:58 is asked at 20:03, and one that's warned at 20:58 is asked at 21:03. Whatever leaves a session for staff at other times still does.

If this brings a warning before the session's own `--idle` has passed, its `warned` and `closing` records say "closing time". Times in the records and in `status` are in UTC. If the time zone can't be found, `run` says so on standard error, and watches the application with no closing time.

## Orders
`close` gives an order, which is good for one warning of one session. Two options widen it, and either can cost a visitor their work:
- `--with-document` overlooks documents, such as a log that the application always holds.
- `--uncalibrated` overlooks a missing calibration, and the activity of processes that have no level of their own. The others are still held to theirs. Use of the application may then go unseen, so the warning says to press Keep or ask staff.

`status` leaves out the idle time of a session that's uncalibrated, unreadable or has been asked to exit. It adds "last active only in a process with no level" if the latest activity was of the kind that `--uncalibrated` overlooks, and shows an ordered warning as "warned by staff".

An order is judged once its sample has had its usual effect. `close` prints a line for each session, with the first of these that fits:
1. isn't being watched
2. has already been asked to exit
3. is already warned (that warning goes on unchanged)
4. can't be closed: someone has just asked to keep it
5. can't be closed: the application has no usable calibration
6. can't be closed: it's in use
7. can't be closed: a process's counters or descriptors can't be read
8. can't be closed: it has a document open for writing
9. can't be closed: the records can't be saved
10. is being warned

After `--wait` (1m) it's "hasn't answered". That order is void, as is one whose `close` is stopped or killed before the sweeper comes to it. The exit code is 0 if every answer is 3 or 10.

A failed warning, or any of 4 to 9 at a later sample, cancels the order and its warning, and the usual rules apply again. records.log says "by order of staff" with the options, and "order canceled" with the reason.

## What watching costs
Each sample takes a *look*, which reads every process's counters and its first thread's descriptors. Threads nearly always share those, but one may have its own, so a *search* reads those of every other thread. For ten processes, each with 30 threads and 100 descriptors, a look takes about 30 ms of CPU time and a search about 600 ms.

Without an order, a session is only searched once its idle time has passed, or a minute of it at closing time, and then not if the look found a document or it has been asked to exit. So a document that only one thread holds, or a thread whose descriptors can't be read, may not show in `status` until then. A calibration searches at every sample. So does an ordered warning, and a new order takes a search too.

## How light use can go unnoticed
`calibrate` prints resting levels for one sample and for twelve in a row. Anything above a level is activity, and anything up to it goes unnoticed.

A level is the process's calibrated peak plus a margin. For wakeups and bytes in twelve samples, the margin is three times as much as they varied in calibration, but at least 2% of the peak and at most 25%. Every other margin is 25%, and 20 ms more for CPU time.

So a steady process can do about 2% more than its peak unnoticed, and an uneven one up to 25% more. A window that wakes steadily 60 times a second gets a level of about 736 wakeups in 12 seconds. Two keys a second are noticed there, and one isn't. Use that light takes up to twelve samples to show, so keep `--idle` and `--grace` longer than twelve times `--every`. At closing time a warning can come after one minute, so if `--every` is over 5s, it may come before such use has shown, and only the `--grace` gives it time to.

## Whose level a process is held to
Each is held to its own. Names and command lines aren't read, so the launched process is known by its ID, and its helpers by the order in which they started. Calibration notes how soon the helpers that last were all in place. At that point in a session, or up to `--settle` later if some are missing, the oldest helpers are matched with them in order, once and for life.

Any other process can't be told, so it has to be silent. Apart from brief jobs, below, the one exception is for children that come and go: in its first twelve samples, it may do as much as such a child did in calibration. A child that has exited counts in the sample that finds it so, and no later, even if its parent never waits for it. It isn't a helper.

That has these limits:
- Work goes unnoticed if it's all done by processes that last twelve samples or fewer, and that are no busier and no more at a time than those in calibration.
- A child's CPU time and bytes count as its parent's too, once the parent has waited for it. So the parent's level includes them, and it can do that much itself if its children stop coming.
- A child that starts and ends between two samples shows nothing at all if its parent has told Linux that it won't wait for it.
- If helpers start in another order than in calibration, or one has exited and another has started before they're matched, a helper can get the wrong level. It can then do that much unnoticed, unless the helper that it displaced is still ticking.
- Helpers that start in the same hundredth of a second are put in order of their IDs, so they can swap levels if IDs wrap around just then.
- An untouched session stays open while a process goes on ticking without its level. That happens if it's an extra one, if it has replaced a helper or been displaced by one, or if a helper was missing, since none is matched then.

## Brief jobs
Whether a look happens to find a brief command or thread running is luck, so calibration can't give it a level. The rule is that **a thread or a child with no level is taken for a brief job until a second look finds it running.** Its wakeups until then aren't activity. Nor are such a child's CPU time and bytes, up to the level of its nearest ancestor that has one, or 64 KB if that's more. A child that stays is then judged by all that it has done, and a thread by its wakeups since the first look. Documents count from the start, and so do a thread's CPU time and bytes, which are its process's.

That has these limits:
- Work goes unnoticed if it's all done by such jobs, however many there are, and the process that starts them stays within its own level. So does use that's only in a new job at the last look.
- A parent's level doesn't include children that it doesn't wait for. One of those that has used more than 64 KB, or 20 ms of CPU time, may be activity if calibration never saw one like it.
- The process that starts the jobs is held to its own level, so calibrate for long enough to show their whole rhythm. An untouched session's idle time can still restart if twelve samples hold more jobs than they ever did in one half of its calibration, as when jobs come just under twelve or six samples apart.

## What's proved
The proofs take the options, and what's read from /proc, as given. Reading those is only tested.

**Warning and closing**

The first three are for a warning with no order.
- A session is only asked to exit after a warning, its whole grace period and one more look. None of the looks from the warning on found activity, a request to keep it, a document, a failed warning or an unsaved record.
- Activity, a request to keep or a look that can't be judged cancels the warning and restarts the idle time. A session is only asked once its idle time and then the grace period have passed since the last restart. The idle time is its whole `--idle`, or a minute if its warning began at closing time. It's asked once at most.
- A watched session at rest, with nothing in the way, is warned once it has that idle time. If it's still warned when the grace period ends, and nothing gets in the way, it's asked to exit, even if closing time is over. That an undisturbed warning lasts until then, and that a session left for staff is warned once the cause has passed, are only tested.
- Without `--closing-time`, it's never closing time. With it, which moments count as closing time is only tested, and so is that the request comes within four samples of it.
- These rules are applied to just what each sample's look and search found. If the sweeper can't tell whether `keep` has been run, it keeps the session.
- Any output that's received from the warning's program is a request to keep, and any ending but exit code 0 is a failed warning. The sweeper listens to that program once more between the last search and the request.
- When a session becomes warned, the sweeper tries to start the warning's program. A `--warn-with` program is run by `sh`, so these proofs are about that shell. That the program is given the message, that its answer gets through and that the warning stays up are only tested. Nothing checks that a visitor sees it.
- `run` never asks an uncalibrated application to exit, except by an order with `--uncalibrated`.
- Neither `run` nor `calibrate` asks a family to exit if the latest look or its search couldn't read a process. Nor do they if it found a document, except by an order with `--with-document`.
- No warning starts or stands, and no request is made, unless that same sample's search found no document, or the order overlooks it. That a look and its search read every thread's descriptors between them, and telling a document from other descriptors, are only tested.
- The request is one SIGTERM for each running process that the latest look found, by its ID and start time.
- No warning or order stands, and no request is made, in a sample whose sweeper couldn't look its own session up as `keep` does. That restarts the idle time. It looks it up once more after the last search. That it finds a session that's there, lists a lost one again and makes no data folder is only tested.

**Orders**
- A sweeper accepts an order only if the session isn't warned or asked already, and the order's own options cover all that the sample and a search found. A new order never shortens or widens a warning that stands, and never changes the idle time.
- An ordered session is asked to exit only after a warning, its whole grace period and one more look, and once at most. The order ends with its warning.
- An ordered warning is canceled by a request to keep, a failed warning, an unsaved record, a session that `keep` can't find or a process that can't be read. So it is by activity, a document or a missing calibration, unless the order overlooks that. No sample cancels it for anything else.
- Whatever the options, no order is accepted or goes on while a process is above its own level, in the latest sample or the latest twelve since it got that level. Activity in processes with no level doesn't start those twelve again. How far back they go after activity in any process that has a level is only tested.
- An order takes effect exactly when the sweeper has answered that it's accepted. The sweeper first checks that `close` is still waiting, and that its `--wait` isn't over. What `close` then prints, which refusal comes first, and refusing a new order because records can't be saved are only tested.

**Cost**
- Without an order, a session isn't searched in a sample that finds it in use or uncalibrated. Unless an earlier search has failed, nor is it searched before it has the idle time for a warning, or when the look found a document. How much a look reads, and keeping track of a failed search, are only tested.

**Finding the family**
- A look or a search that can be judged has looked up every child that its processes list, and every earlier member that's still visible with the same start time. It leaves out no document that it found, apart from an inner sweeper's. That it reports every process that it looked up, takes in orphans and no outsiders, tells an inner session from its own, and knows which process was launched, is only tested.

**Activity**
- A family isn't at rest if any process that a look reported has used more than its own level, in the latest sample or the latest twelve. Those twelve go back no further than the last activity, and leave out a new thread's wakeups before its first look. A process's twelve are forgotten after the sample that finds it exited. A family is at rest if each process has stayed within its own level since then.
- A process with no level counts as active if it does more than the busiest short-lived child's level, or anything at all after its first twelve samples. Both limits allow for 20 ms of CPU time. For a brief job, that's only proved of CPU time that's also above every process's level, and of bytes that are above those levels and 64 KB. That it's held to its own ancestor's, that brief jobs within that are rest, and that several other processes can't share one child's level are only tested.
- Helpers are matched with the calibrated ones in order of their start times, once at most, and only when there are at least as many as calibration had. A helper's level never passes to another process. Choosing when to match them is only tested.
- A level is no less than the peak that it's made from, and at most 25% more, rounded up, plus 20. For steady wakeups and bytes in twelve samples, it's 2% more. Finding the peaks and how much they varied, and the rest of calibration's learning, are only tested.

**Records**
- A session's `closing` record has been appended to the log before it's asked to exit. What that record says, and that it survives a power cut, are only tested.
- A record is made from the time, the application's NAME, the session's number and an event, and nothing else.

The compiler checks that an event can't hold text, that only records are appended to a log, and that only `run` and `calibrate` can make the request. Apart from stopping the warning's program, no other code signals another process.

## What's checked as it runs
Every look or search checks that each running process's parent is the sweeper or a process that it came to. If not, an ID may have just passed to someone else's process, and the look can't be judged.

## What's only tested
Besides what's named above: which endings fail a calibration, passing an order's options from `close` to the sweeper, loading a profile, printing levels, `keep`, `status`, the wording of an order's warning and records, reading the time zone, which records say "closing time", and that an application outlives a sweeper that's killed. That no profile, status, message or warning depends on a document is tested by playing the same day with generated names and contents.

The tests use a simulated machine, and the scripts in test/ use real processes. Neither uses a real desktop or the real `notify-send`, and nothing runs under a second account: for an order from root, they check that its file has the owner and mode of the sweeper's own. `PROGRAM=tmp/main slow/visits.py` types into real ticking processes for about three minutes, slow/closing_time.py takes about as long to run them through a real closing time, and slow/jobs.py sweeps ones that run brief jobs, in about seven. None of those is part of the gate.
