// Whatever can come between a header's fields, or end it.
const odd_lines: List<Text> = [
  "A: b", "A:", " b", "\t", "stray", "From a b", ">From a", "\r", "a\rb: c", ":", "",
  "Content-Type: a;", "b=c",
]

test "only the field is taken out, whatever is above it in its header" (drawn: List<u8>) {
  above = each("", "\u{feff}") + drawn.map(line => "{odd_lines[line % 13]}\n").join("")
  message = "{above}Status: RO\n b\nTo: c\n\nHi"
  is_field = mime.Headers.parse(message).get("status") is not none
  expect strip(message).utf8_lossy() == if is_field { "{above}To: c\n\nHi" } else { message }
}

test "a field is taken out from above any bytes" (lines: List<List<u8>>) {
  message = concat(["From: ann@x\n", lines.join("\n")])
  expect strip(concat(["Status: RO\n", message])) == strip(message)
}
