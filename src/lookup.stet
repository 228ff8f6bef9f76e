// Looks things up by the order of a SortedMap's keys, with claims that are in terms of `get`.
import sorted { SortedMap }
import ./history { Message }
import ./numbers { Uid }
import ./positions { Serial }

// Returns the nearest UID below this one, and its serial.
pub fn below(serials: SortedMap<Uid, Serial>, uid: Uid) -> (Uid, Serial)? {
  proved require serials.is_valid()
  claim if result is some((found, serial)) { found < uid and serials.get(found) == serial }
  claim every other: Uid {
    if other < uid and serials.has(other) { result is some((found, _)) and other <= found }
  }

  serials.iter().less_than(uid).descending().first().map(entry => (entry.key, entry.value))
}

// Returns the nearest UID above this one, and its serial.
pub fn above(serials: SortedMap<Uid, Serial>, uid: Uid) -> (Uid, Serial)? {
  proved require serials.is_valid()
  claim if result is some((found, serial)) { found > uid and serials.get(found) == serial }
  claim every other: Uid {
    if other > uid and serials.has(other) { result is some((found, _)) and other >= found }
  }

  serials.iter().greater_than(uid).first().map(entry => (entry.key, entry.value))
}

pub fn serials_between(
  messages: SortedMap<Serial, Message>,
  low: Serial,
  high: Serial,
) -> List<Serial> {
  proved require messages.is_valid()
  claim every serial in result { low <= serial <= high }
  claim every serial: Serial {
    if low <= serial <= high and messages.has(serial) { result.has(serial) }
  }

  messages.iter().at_least(low).at_most(high).map((serial, _) => serial)
}
