// How requests become jobs. These functions take the time as a value, and use no ports.
part queue/requests, queue/merges, queue/leases, queue/endings, queue/splits, queue/specs

import ./holds
import ./paths { SitePath }
import ./shares
import ./state { Cost, Reason, Rebuild, RebuildRequest, RunningJob, State, Tally, WaitingJob, Work }
import ./tallies
import ./timing { Schedule, Timing }
