# Abandoned Application Sweeper
Visitors to a library's computer room leave applications open. The sweeper notices when one has been abandoned, shows a warning, and politely asks it to exit if nobody keeps it. It records its reasons, and never the name or the contents of a document. It runs on Linux.

Many applications keep ticking when nobody touches them. So staff first *calibrate* each one, which teaches the sweeper how much CPU time, reading and writing, and waking up each of its processes does at rest. That amount, with a margin, is the process's *level*, and anything above it counts as use.

The sweeper only watches what it launched. A *session* is one launch of an application, with every process that descends from it. The sweeper takes a *sample* of their counters every few seconds.

## Before you use it
**The sweeper can't see unsaved work that's only in memory.** Many editors close a document once they've read it, so such a session is warned and asked to exit like any other. Don't calibrate an application that would lose work at SIGTERM, unless you accept that. Very light use can also pass for rest, as "How use can go unnoticed" explains below.

**A session with a document open for writing is left for staff,** which means that it stays open. Any regular file that's open for writing counts as a document, even a log or a cache, unless it has no name left in any folder. Most browsers always hold such a file, so they're always left for staff.

**Some open work doesn't count as a document, and can be lost.** That goes for a file that's mapped for writing once its descriptor is closed, and for one that another program has deleted or replaced.

A session is also left for staff if it isn't calibrated, has a process that can't be read, can't be warned or recorded, or ignores the request to exit.

## Try it
Run this from the project's folder. After the build, it calibrates a shell loop that ticks and then sweeps it, in about 20 seconds.

    stet build
    cp tmp/main tmp/sweeper && cd tmp
    printf '#!/bin/sh\necho "$1" >&2\n' > warn && chmod +x warn
    ./sweeper --data demo calibrate --settle 1s --for 12s --every 500ms clock sh -c 'while sleep 0.1; do date; done'
    ./sweeper --data demo run --idle 3s --grace 3s --warn-with ./warn clock sh -c 'while sleep 0.1; do date; done'
    cat demo/records.log

You'll see the levels, a warning that "clock seems to have been left open", and the records `started`, `warned`, `closing`, `asked to exit` and `exited`.

## Setting up a computer
In the commands below, NAME is a name of your choice for the application, and options go before it. The exit code is 1 for a failure and 2 for a wrong command line.

**1. Make the data folder.** The calibrations, which are saved as *profiles*, and records.log are in /var/lib/sweeper, or the folder that `--data` names. The visitors' account has to be able to write there. Staff use that account, or root for `status`, `keep` and `close`. **Keep the folder on the computer's own disk.** If it hangs, as a network folder can, applications don't start until it answers.

**2. Calibrate each application** with `sweeper calibrate NAME PROGRAM…`, and don't touch it meanwhile. The sweeper gives it `--settle` (30s) to start, samples it `--every` 5s `--for` 30m, and asks it to exit. Only what it does in both halves of that time counts as rest. If `status` or the records ever say that it has no usable calibration, calibrate it again.

A calibration fails, and leaves the saved profile as it was, if the launched process ends. The exception is a launcher that exits with 0 during `--settle`. Every other process is a *helper*, and **a helper's death can go unnoticed,** even if it's the application that a launcher has left.

**3. Put `sweeper run NAME PROGRAM…` in the desktop's launchers.** It launches the application and watches it until all of its processes have gone. After `--idle` (30m) at rest the session is warned, and after `--grace` (5m) more its processes are sent SIGTERM, once. A session that another starts through `run`, as a file manager may, is watched and closed separately.

A visitor keeps a session by using it, or by the warning's Keep button. The warning is shown by `notify-send` (0.7.10 or later). A `--warn-with` program gets the message as its argument instead. It keeps the session by printing anything on standard output, and exits with a code other than 0 if it couldn't show the message. It shouldn't take the keyboard's focus, since the application would react, and that counts as use.

To clear the room each evening, give `run` a local time such as `--closing-time 20:00`. From `--grace` before it until an hour after it, a session needs only one minute of idle time, or its `--idle` if that's less. The idle time that it already has counts. So one that was left at 19:40 is warned at 19:55, and is asked to exit at 20:00, or up to four samples later. **Every warning lasts its whole `--grace`,** so one that's warned at 19:58 is asked at 20:03.

## Looking after the room
`sweeper status` lists the sessions that are being watched, with their numbers and idle times, and says which are left for staff and why. Its times, like those in the records, are in UTC.

`sweeper keep NUMBER` cancels a session's warning and starts its idle time again. It answers at the session's next sample.

`sweeper close NUMBER` gives a session an *order*, and `close --all` gives one to each. The session is warned at its next sample, whatever its idle time, and asked to exit after its whole `--grace`. `close` prints a line for each session, which gives the reason if the order is refused. Using or keeping the session cancels the order. Two options widen an order, and **either can cost a visitor their work:**
- `--with-document` overlooks documents, such as a log that the application always holds.
- `--uncalibrated` overlooks a missing calibration, and the activity of processes that have no level of their own. Use of the application may then go unseen, so the warning says to press Keep or ask staff. `status` says "last active only in a process with no level" if the latest activity was of that kind.

NOTES.md has the finer rules, including all of `close`'s answers and what watching costs.

## How use can go unnoticed
**Light use may stay within a level.** There are levels for one sample and for twelve in a row. Over twelve, a steady process can wake, read or write about 2% more than its calibrated peak unnoticed, and an uneven one up to 25% more. In a window that wakes steadily 60 times a second, two keys a second are noticed, and one isn't. Use that light takes up to twelve samples to show, so keep `--idle` and `--grace` longer than twelve times `--every`. At closing time a warning can come after one minute, so if `--every` is over 5s, only the `--grace` gives such use time to show.

**A helper can get the wrong level.** Names and command lines aren't read, so helpers are matched with the calibrated ones by the order in which they started. If they start in another order, or one replaces another before they're matched, a helper can do as much as another's level unnoticed, unless that other is still ticking.

**Short-lived processes can hide work.** A process with no level has to be silent, with two exceptions. In its first twelve samples, it may do as much as the children that came and went in calibration. And a new thread or child is taken for a *brief job* until a second sample finds it running, so its wakeups are overlooked, along with some of a child's CPU time and bytes. So these can go unnoticed:
- Work may all be done by processes that last twelve samples or fewer, and that are no busier and no more at a time than those in calibration.
- Work may all be done by brief jobs, however many, while their parent stays within its level. Use may also begin in a new job at the very last sample.
- A parent's level includes the CPU time and bytes of the children that it waits for, so it can do that much itself if they stop coming.
- A child that starts and ends between two samples shows nothing if its parent has told Linux that it won't wait for it.

## What's proved
The compiler proves these rules for every input, taking the options and what's read from /proc as given. Each sample takes a *look* at every process's counters and its first thread's open files. When a warning may be due, a *search* reads the other threads' files too.

**Without an order**
- A session is only asked to exit after its idle time, a warning, its whole grace period and one more look. The idle time is its whole `--idle`, or a minute if the warning began at closing time. Without `--closing-time`, it's never closing time.
- Activity, a request to keep or a look that can't be judged cancels the warning and restarts the idle time. A document, a failed warning or an unsaved record ends the warning too.
- A watched session at rest, with nothing in the way, is warned once it has its idle time. If it's still warned when the grace period ends, and nothing gets in the way, it's asked to exit, even if closing time is over.
- A session isn't searched while it's in use or uncalibrated. Unless an earlier search has failed, nor is it searched before it has its idle time, or when the look found a document.

**With an order**
- An order is only accepted if the session isn't warned or asked already, and its own options cover all that the sample and a search found. It never shortens or widens a warning that stands, or changes the idle time.
- It takes effect exactly when the sweeper has answered that it's accepted, after checking that `close` is still waiting and its time isn't up.
- The request only comes after a warning, its whole grace period and one more look. The order ends with its warning.
- A sample cancels it for a request to keep, a failed warning, an unsaved record, a session that `keep` can't find or a process that can't be read. It does so too for activity, a document or a missing calibration that the order doesn't overlook, and for nothing else.
- No order is accepted or goes on while a process is above its own level. Activity in processes with no level doesn't start that process's twelve samples again.

**In either case**
- A session is asked once at most, by one SIGTERM for each running process that the latest look found. Its `closing` record has been appended to the log first.
- Neither `run` nor `calibrate` makes the request if the latest look or its search couldn't read a process, or found a document. No warning stands after such a search, and `run` never asks an uncalibrated application. The only exceptions are an order's two options.
- No warning, order or request survives a sample in which the sweeper couldn't look its own session up as `keep` does. If it can't tell whether `keep` has been run, it keeps the session.
- The sweeper tries to start the warning's program when a session becomes warned. Any output that it receives is a request to keep, and any ending but exit code 0 is a failed warning. For `--warn-with`, this is about the shell that runs the program.
- These rules are applied to just what each sample found. Between the last search and the request, the sweeper looks its session up and listens to the warning's program once more.

**Processes and their activity**
- A look or a search that can be judged has looked up every child that its processes list, and every earlier process that's still visible. It leaves out no document that it found, except one that another sweeper holds.
- A session isn't at rest if any process has used more than its own level, in the latest sample or the latest twelve. It's at rest if each has stayed within its own level since the last activity. The twelve go back no further than that, leave out a new thread's wakeups before its first look, and are forgotten after a process is found exited.
- A process with no level is active if it does more than the busiest short-lived child's level, or anything after its first twelve samples, apart from 20 ms of CPU time. For a brief job, that covers CPU time that's also above every process's level, and bytes that are above those levels and 64 KB.
- Helpers are matched in order of their start times, once at most, and only when there are at least as many as in calibration. A helper's level never passes to another process.
- A level is no less than the peak that it's made from, and at most 25% more, rounded up, plus 20. For steady wakeups and bytes in twelve samples, it's 2% more.

**Records and signals**
- A record is made from just the time, NAME, the session's number and an event, which can't hold text. Only records are appended to a log.
- Apart from the request from `run` or `calibrate`, and stopping the warning's program, nothing signals another process.

One more rule is checked on every look and search. Each running process's parent has to be the sweeper or another process that was looked up. Otherwise an ID may have passed to someone else's process, and the look can't be judged.

## What's only tested
Everything else is only tested, and this is the most important of it.
- **Reading processes.** Tests check that every process and every thread's files are read and reported, and that a document is told from other open files. They cover taking in orphans and no outsiders, telling an inner session or the launched process apart, remembering a failed search, and how much a look reads.
- **Levels.** Tests cover what a calibration learns and prints, which endings fail it, loading a profile, and when helpers are matched. They also cover what a brief job may do, that several processes can't share one child's level, and how far back an order's twelve samples go after activity in a process that has a level.
- **Warnings.** Tests check that the program gets the message, that its answer gets through, that an undisturbed warning stays up to its end, and that a session left for staff is warned once the cause has passed. Nothing checks that a visitor sees the warning.
- **Closing time.** Tests cover reading the time zone, which moments count as closing time, and that the request comes within four samples of it.
- **Commands.** Tests cover the options, `status` and `keep`. For `close`, they cover how its options reach the sweeper, what it prints, which refusal comes first, and refusing because records can't be saved.
- **The data folder.** Tests check that a sweeper finds its session there, lists a lost one again and doesn't replace a missing folder. They cover what the records say, and that the reasons survive a power cut.
- **Privacy and crashes.** A test plays the same day with different documents, to show that no profile, status, message or warning depends on one. Another shows that an application outlives a sweeper that's killed.

`stet prove` runs the proofs, and `stet test --scripts` runs the tests. Those in src/ use a simulated computer, from src/room.tests, and the scripts in test/ use real processes, through test/room.py. The scripts in slow/ take three to seven minutes each, and are run by hand, as in `PROGRAM=tmp/main slow/visits.py`.

No test uses a real desktop, the real `notify-send` or a second account. For an order from root, a script checks that its file has the owner and mode of the sweeper's own.
