// Where each date of a series would meet.
import time { Date }

pub data RoomLabel { key id: Text, name: Text, seats: Int }

// A room, and the dates on which it's free at the time that was asked for.
pub data Vacancy { room: RoomLabel, free_dates: List<Date> }

// A date with no room is left over.
pub data Placement { key date: Date, room: RoomLabel? }

// This is all that an organizer agrees to, so a plan is stale if any of it has changed.
pub data Plan { usual: RoomLabel, placements: List<Placement> }

pub fn Plan.placed_count(self) -> Int { @placements.count(placement => placement.room is not none) }

pub fn Plan.has_gaps(self) -> Bool { @placements.any(placement => placement.room != @usual) }
