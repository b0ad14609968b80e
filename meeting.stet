// A shareholder meeting, and whether it's still to come.

must only panic explicitly

import time { Date }
import ./loan { Name }
import ./message { printable }

// A shareholder meeting, as one row of a meetings file gives it.
pub data Meeting { id: Name, security: Name, record_date: Date }

Meeting is Shown {
  fn text(self) -> Text {
    printable("{@id}, {@security} with record date {@record_date}")
  }
}

pub fn Meeting.is_coming(self, today: Date) -> Bool { @record_date >= today }
