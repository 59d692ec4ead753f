// Rejoins the lines of format=flowed text (RFC 3676), which a forwarder's mail program may have
// wrapped in the middle of a vendor's name.

const quote_mark = ascii_set(">")

// A line that ends in a space goes on in the next, if that's quoted as deeply. With `deletes_space`
// (DelSp=yes), the space was only added to mark the break.
pub fn unwrap(text: Str, deletes_space: Bool) -> Text {
  var joined = "", open_depth: Int? = none
  for line in text.lines() {
    depth = line.skip(0, quote_mark)
    words = line[depth..].trim_prefix(" ")
    is_signature_mark = words == "-- "
    if is_signature_mark or open_depth != some(depth) {
      if open_depth is not none { joined.push('\n') }
      if depth > 0 { joined.add("{line[..depth]} ") }
    }

    if words.ends_with(" ") and not is_signature_mark {
      joined.add(if deletes_space { words.trim_suffix(" ") } else { words })
      open_depth = depth
    } else {
      joined.add("{words}\n")
      open_depth = none
    }
  }

  joined
}
