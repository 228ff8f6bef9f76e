// IMAP's numbers, which all fit in 32 bits.

pub const max_number = 4_294_967_295

pub type Count = Int where 0 <= it <= max_number

// A message's place in the mailbox, from 1. It falls whenever an earlier message is removed.
pub type Position = Int where 1 <= it <= max_number

// A message's permanent identifier, for as long as the mailbox's validity number stays the same.
pub type Uid = Int where 1 <= it <= max_number

pub fn parse_count(word: [u8]) -> Count? { Count.of(try word.parse_digits(10)) }
pub fn parse_position(word: [u8]) -> Position? { Position.of(try word.parse_digits(10)) }
pub fn parse_uid(word: [u8]) -> Uid? { Uid.of(try word.parse_digits(10)) }

test parse_uid {
  "1"          => 1
  "4294967295" => max_number
  "4294967296" => none
  "0"          => none
  "+1"         => none
  ""           => none
}
