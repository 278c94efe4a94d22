# Notes

## Open questions
- **What is a document?** Descriptor modes can't tell an essay from an application's own log or database. So every regular file that's open for writing counts, unless it has no name left in any folder. An application that always holds such a file, as most browsers do, is always left for staff.
- **What about unsaved work that's only in memory?** Many editors close a document once they've read it, and counters can't show that it has been changed. Such a session is warned and asked to exit like any other. Staff shouldn't calibrate an application that would lose work at SIGTERM, unless they accept that.

## Rules that must always hold
1. An application that I'm using isn't closed. If any of its processes does more than it does at rest, the warning is canceled and the idle time starts again.
2. Nothing is closed without a warning, and the whole of the time that it gave me to keep the session.
3. A session that has a document open for writing is never closed. It's left for staff.
4. An application that hasn't been calibrated, or that the sweeper can't see into, is never closed. It's left for staff.
5. Closing is a polite request, made once, and only to that session's own processes. Nothing of mine is killed, even if the sweeper is.
6. The reasons are on record before a session is asked to exit.
7. No record has the name or the contents of a document.
