# Notes

## Rules that must always hold
1. An application that I'm using isn't closed. If any of its processes keeps doing more than that process does at rest, beyond the limits in README.md and below, the warning and any order are canceled, and the idle time starts again. A process's level doesn't pass to another when it exits or goes quiet, except that a parent's level may include the CPU time and bytes of the children that it waits for. Only an order with `--uncalibrated` overlooks activity, and only that of processes with no level of their own.
2. Nothing is closed without a warning, and the whole of the time that it gave me to keep the session. Neither closing time nor an order cuts a warning short.
3. My application is only warned or asked to exit while `keep` can find its session. If `keep` says that my session has been kept, it has been. Keeping it cancels any order too.
4. A session that has a document open for writing is never closed, whichever thread holds it, except by an order with `--with-document`. It's left for staff.
5. An application that the sweeper can't see into is never closed. Nor is one that hasn't been calibrated, except by an order with `--uncalibrated`. Both are left for staff.
6. Closing is a polite request, made once, and only to that session's own processes. Those of a session inside it aren't its own. Nothing of mine is killed, even if the sweeper is.
7. The reasons are on record before a session is asked to exit.
8. No record has the name or the contents of a document.
9. Unless staff order it closed, my session gets its whole `--idle`, except from `--grace` before a `--closing-time` until an hour after it.
10. An order is good for one warning of one session, and overlooks only what its own options name. Unless `close` is stopped, its order takes effect only if it says "is being warned".
11. An application that nobody touches is warned, and then asked to exit, even if it repeats the brief jobs of its calibration or never waits for its children. If I left it well before closing time, it's asked at closing time or sooner, give or take four samples. Where this clashes with a rule above, the session stays open.

## Other rules

### Starting and stopping
- The application has no terminal, and its output is discarded. It doesn't get `run`'s standard input or its other descriptors.
- If `run` can't use the data folder, or inherits child processes from a shell's `exec`, it starts the application unwatched, says so and exits with 1.
- Nothing watches an application once its sweeper has been stopped or killed, unless it was inside another session, which it then belongs to.
- An inner session's processes and sweeper don't count toward the outer one's activity, helpers or documents, even with another data folder, though its starting and ending may each count as activity there. The outer session ends when its own processes have gone.
- A sweeper is known by a lock that /proc shows beside one of its descriptors, which `run` takes before it starts the application. One that an outer session's last look finds before then gets that session's request, and leaves any application running. One from a release without that lock belongs to the outer session, as does a calibration.

### Calibration and profiles
- Each half of a calibration gives a process a level, which is its peak plus a margin, and the lower one is kept. For wakeups and bytes in twelve samples, the margin is three times as much as they varied, but at least 2% of the peak and at most 25%. Every other margin is 25%, and 20 ms more for CPU time.
- `--settle` is rounded up to a whole number of samples, and is at least one.
- A calibration that fails or is interrupted while it's sampling leaves the application running, and so does one that ends with a file open for writing. One whose profile can't be saved has already made its request, and if the disk failed as the save was being synced, the new profile may be in place.
- A damaged profile counts as no calibration, and so does one from before processes had levels of their own. Each of its sessions then has a record that says to calibrate again.
- A profile from when exited children counted as helpers is matched that way. Calibrating again gives the real helpers their levels sooner.

### Activity
- Calibration notes how soon the helpers that last were all in place. At that point in a session, or up to `--settle` later if some are missing, the oldest helpers are matched with them, once and for life. None has a level until then. Helpers that start in the same hundredth of a second are put in order of their IDs, so they can swap levels if IDs wrap around just then.
- An untouched session stays open while a process goes on ticking without its level. That happens if it's an extra one, if it has replaced a helper or been displaced by one, or if a helper was missing, since none is matched then.
- A child that has exited counts in the sample that finds it so, and no later, even if its parent never waits for it. It isn't a helper.
- A brief child's CPU time and bytes are overlooked up to the level of its nearest ancestor that has one, or 64 KB (65,536 bytes) if that's more. A child that stays is then judged by all that it has done, and a thread by its wakeups since the first look. Documents count from the start, and so do a thread's CPU time and bytes, which are its process's. Calibration counts all that it sees.
- A parent's level doesn't include children that it doesn't wait for. One of those that has used more than 64 KB, or 20 ms of CPU time, may be activity if calibration never saw one like it.
- The process that starts brief jobs is held to its own level, so a calibration has to be long enough to show their whole rhythm. An untouched session's idle time can still restart if twelve samples hold more jobs than they ever did in one half of its calibration, as when jobs come just under twelve or six samples apart.

### Reading processes
- Secret memory, from `memfd_secret`, counts as a document, though it has no name.
- A calibration searches at every sample. So does an ordered warning, and a new order takes a search too. Otherwise a document that only one thread holds, or a thread whose descriptors can't be read, may not show in `status` until the idle time has passed. A session that has been asked to exit isn't searched.
- Reading descriptors takes about 10 ms for each thousand. For ten processes, each with 30 threads and 100 descriptors, a look takes about 30 ms of CPU time and a search about 600 ms.
- Samples are `--every` apart, unless a look and its search take more than half of that. A longer sample has more ticking in it, which may count as activity, or in a calibration raise the levels.
- A stream of orphans is costly. At 300 a second for 50 seconds, the sweeper used over 20 seconds of CPU time, and `keep` took up to 14 seconds. At 200 a second it used 2.
- Linux hides the descriptors of set-user-ID programs and of some sandboxed ones, and a kernel may lack /proc's lists of children. Such an application can't be calibrated, and its sessions are left for staff.
- A look or a search waits up to a quarter of a second for each process that can't be read. It can't be judged if one stays that way, as when its first thread has exited and its others run on, if one's ID has just passed to an outsider, or if a counter is above 2^56. That restarts a session's idle time, and fails a calibration that has settled.
- A session whose search has failed is searched at each sample, and so stays left for staff, until a search succeeds or the session is used or kept.

### Warning and keeping
- Whatever a `--warn-with` program starts may stay until the warning is over, and is stopped then.
- Keeping a session restarts its idle time once. It doesn't exempt the session. While it can't be told whether `keep` has asked, the session is kept, and recorded as kept, at every sample.
- A `keep` that comes during the last look or its search, after the grace period, is refused as too late. The Keep button works until that search is over, but use of the application is only seen by the look.
- A session that was left for staff is watched again once the cause has passed, and gets a whole new warning. But a warning that failed isn't tried again until the session has been used, kept, ordered closed, lost from the data folder or left for staff for another reason. If an ordered warning fails before the idle time has passed, the usual one is still tried when it has.
- A session that has been asked to exit can't be kept. It has as long as `--grace` to exit before it's reported as still running.
- Time that the computer spends asleep is neither idle time nor grace.

### Closing time
- A closing time has two digits on each side of its colon, so `8:00` is a wrong command line.
- A closing time that the clocks skip comes as they jump, and one that they repeat comes only the first time. The `--grace` before it and the hour after it are time that really passes.
- The time zone is read once, as `run` starts, from TZ or else /etc/localtime. A computer with neither is on UTC. If the zone can't be found, `run` says so on standard error, and watches the application with no closing time. The clock is read at each sample, so setting it can start or end the shorter idle time, but never changes a warning that stands.
- If closing time brings a warning before the session's own `--idle` has passed, its `warned` and `closing` records say "closing time".
- When the hour after closing time is over, a session that was left for staff for a document or its records, and hasn't had its own `--idle` yet, is watched again, with a record that says so. One whose warning failed stays left for staff.

### Orders
- An order is judged once its sample has had its usual effect. `close` prints the first of these that fits: "isn't being watched", "has already been asked to exit", "is already warned", "can't be closed" with a reason, or "is being warned". It exits with 0 if every session is already warned or is being warned.
- The reason is the first of these that fits: "someone has just asked to keep it", "the application has no usable calibration", "it's in use", "a process's counters or descriptors can't be read", "it has a document open for writing" or "the records can't be saved".
- After `--wait` (1m), the answer is "hasn't answered". That order is void, as is one whose `close` is stopped or killed before the sweeper comes to it.
- `status` shows an ordered warning as "warned by staff", and its records say "by order of staff" with the options. If it's canceled, they say "order canceled" with the reason, and the usual rules apply again.
- For an order, a process's twelve samples go back past activity that was all in processes with no level. Work that only shows that way refuses or cancels any order, and counts as the latest activity in `status`, but it doesn't restart the idle time. Keeping a session isn't activity.
- What's read just to judge a new order has no effect on the session's state or idle time if the order is refused.
- An order is refused for its records if one is waiting to be saved, or records.log can't be opened. A disk that has only just filled is found out by the `warned` record, which cancels the order at the next sample.
- Suspending `close` doesn't void its order until its `--wait` is over. If `close` can't give an order, it says why on standard error, and that session's line is "hasn't answered".

### The data folder, `status` and the records
- If the folder is moved, replaced or cleared, a session that can't be found there loses any warning or order. Within two samples of a usable folder being there, it's listed again under its number, and its idle time starts again. A session that has started doesn't create a missing data folder, and its records wait until there is one.
- A session looks itself up in the data folder at each sample, and again after its last search, where an answer that takes over a second counts as not found. So does a status that isn't the one it saved. A folder that's moved away and back between two samples goes unnoticed. The records say "no longer listed" and "listed again". Those that are still waiting for a folder when the session ends are lost.
- What's left over in sessions/ and can't be removed only stops a session with the same number from being watched. If `status` or `close` can't read an entry there, it says so on standard error, goes on with the others and exits with 1.
- `status` leaves out the idle time of a session that's uncalibrated, unreadable or has been asked to exit.
- A record's count of "processes at rest" includes exited children that haven't been waited for.
- Nothing trims records.log. It may be moved or rotated at any time.
