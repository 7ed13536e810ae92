// What the request's form holds, for a plan or a change.
import time { Date }
import ../../share/requests { Request, Weekday }
import ../../share/slots { Slot }

// A field that's blank or doesn't read is none.
pub data Entries { weekday: Weekday, slot: Slot, from: Date?, until: Date?, head_count: Int? }

pub fn Entries.of(request: Request) -> Entries {
  Entries {
    weekday: request.weekday,
    slot: request.slot,
    from: request.from,
    until: request.until,
    head_count: Int(request.head_count),
  }
}
