// One line of a station's log, once it has been read.
part log_entry_terms

import ./dish { Event, Pointing, State }
import ./input { Instant }
import ./seconds { Second }

pub data Entry { line: Int, at: Instant, event: Event }
