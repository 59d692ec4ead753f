// These digests are the examples in FIPS 180.
expect of_bytes("") == "xe3b0c44298fc"
expect of_bytes("abc") == "xba7816bf8f01"

expect of_message(each("abc", "abc\n", "abc \t\r\n\r\n")) == "xba7816bf8f01"
expect of_message(" abc") != "xba7816bf8f01"
expect of_passage(["Café\t au", "lait"]) == of_bytes("Café au lait")

test "a message's code keeps every other field, and all that's below its header" {
  message = each(
    "X-Status-Code: 1\nOld-Status: 1\nX-Mozilla: 1\nX-UIDL: 1\nX-IMAPbase: 1 2\n\nHi",
    "Subject: a\n Status: RO\n\nHi",
    "Subject: a\nX-Mozilla-a b: c\nTo: b\n\nHi",
    "Subject: a\n\nStatus: RO\n\nHi",
    "\nStatus: RO\nHi",
    "Subject: a\nHi\nStatus: paid\nBye",
  )
  expect of_message(message) == of_bytes(message)
}
