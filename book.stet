// Plans the whole loan book against a list of meetings.

must only panic explicitly

import time { Date }
import ./schedule { Name }

// A shareholder meeting, as one row of a meetings file gives it.
pub data Meeting { id: Name, security: Name, record_date: Date }
