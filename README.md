# Abandoned Application Sweeper
Learns each application's idle background activity, and closes sessions that appear abandoned, after a warning and a chance to keep them. For Linux.
