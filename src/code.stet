// The codes that the clerk enters receipts under. They're kept for months in the clerk's own file,
// so a change to how they're worked out would put old items back on the hand list.

import codec
import sha256
import ./bookkeeping
import ./line { single_spaced }

const digit_count = 12

pub type Code = Text
  where it.size == 1 + digit_count
    and it.starts_with("x")
    and it.bytes[1..].all(byte => byte is '0'..='9' | 'a'..='f')

pub fn of_bytes(bytes: [u8]) -> Code { "x{codec.hex(sha256.sha256(bytes))[..digit_count]}" }

// `lines` have no quoting.
pub fn of_passage(lines: [Text]) -> Code { of_bytes(single_spaced(lines.join(" "))) }

// `bytes` have no separator line. This is the only time that an attached message is stripped. A
// submission has been stripped already, but that can uncover more fields in a malformed header, so
// not stripping it again would change some codes.
pub fn of_message(bytes: [u8]) -> Code { of_bytes(bookkeeping.strip(bytes).trim_end()) }
