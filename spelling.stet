// Finds a coming meeting whose security is nearly a loan's, and so would silently miss that loan.

must only panic explicitly

import time { Date }
import ./meeting { Meeting }
import ./terms

// The coming meetings by their folded security. A group keeps only its first two spellings, since
// any security differs from one of them.
pub type Spellings { groups: Map<List<Int>, List<Meeting>> }
  claim every key, group in @groups {
    every meeting in group { key == terms.folded(meeting.security) }
  }

pub spec fn Spellings.has_near_miss(self, security: [u8]) -> Bool {
  any _, group in @groups {
    any meeting in group { terms.is_near_miss(security, meeting.security) }
  }
}

// A security has a near miss here exactly when it has one among the coming `meetings`.
pub spec fn Spellings.are_of(self, meetings: [Meeting], today: Date) -> Bool {
  every security: Text {
    @has_near_miss(security) == any meeting in meetings {
      meeting.record_date >= today and terms.is_near_miss(security, meeting.security)
    }
  }
}

pub fn Spellings.new(meetings: [Meeting], today: Date) -> Spellings {
  claim terminates
  claim result.are_of(meetings, today)

  var groups = Map<List<Int>, List<Meeting>>()
  for at, meeting in meetings {
    invariant every key, group in groups {
      every each in group {
        key == terms.folded(each.security) and each.record_date >= today and meetings.has(each)
      }
    }

    // Each coming meeting so far has its spelling kept, or else two others.
    invariant every each in meetings[..at] {
      if each.record_date >= today {
        any key, group in groups {
          key == terms.folded(each.security)
            and group.size > 0
            and (group[0].security == each.security or group.size > 1)
        }
      }
    }

    invariant every _, group in groups { group.size < 2 or group[0].security != group[1].security }

    if not meeting.is_coming(today) { continue }
    edit group = groups.get_or_insert(fold(meeting.security), [])
    if group.is_empty() or (group.size == 1 and group[0].security != meeting.security) {
      group.push(meeting)
    }
  }

  Spellings { groups }
}

// The first coming meeting whose security differs from this one, but only in case or in blanks.
pub fn Spellings.near_miss(self, security: Str) -> read Meeting? {
  claim (result is not none) == @has_near_miss(security)

  group = try @groups.get(fold(security))
  group.first_where(meeting => meeting.security != security)
}

fn fold(security: Str) -> List<Int> {
  claim result == terms.folded(security)

  var key = List<Int>()
  key.reserve(security.size)
  for char in security.chars {
    invariant key + terms.folded(_rest) == terms.folded(security)

    if not is_blank(char) { key.push(Int(char.lower_ascii())) }
  }

  key
}

// The prelude's `is_blank` only takes whole texts.
fn is_blank(char: Char) -> Bool {
  claim result == is_blank_char(Int(char))

  char.is_space() or char is '\u{200b}'..='\u{200d}' | '\u{2060}' | '\u{feff}'
}
