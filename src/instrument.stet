// What the manager says about an instrument: how far and how fast it moves, and how it's booked.
import json { Json }
import ./names { Name }
import ./scan { Coordinate }

pub type Speed = Int where 1 <= it <= 1_000_000  // micrometres per second

// The limits of travel along one axis, which may both be reached.
pub data Travel { min: Coordinate, max: Coordinate, speed: Speed }
  where min <= max, "must have a min that doesn't exceed its max"

pub type SettleMs = Int where 0 <= it <= 60_000
pub type SetupMinutes = Int where 0 <= it <= 1_440
pub type SlotMinutes = Int where 1 <= it <= 1_440
pub type MaxSlots = Int where 1 <= it <= 1_000

pub data Instrument {
  name: Name,
  x: Travel,
  y: Travel,
  z: Travel,
  settle_ms: SettleMs,
  setup_minutes: SetupMinutes,
  slot_minutes: SlotMinutes,
  max_slots: MaxSlots,
}

pub Instrument is Json
