// These digests are the examples in FIPS 180.
expect of_bytes("") == "xe3b0c44298fc"
expect of_bytes("abc") == "xba7816bf8f01"

expect of_message(each("abc", "abc\n", "abc \t\r\n\r\n")) == "xba7816bf8f01"
expect of_message(" abc") != "xba7816bf8f01"
expect of_passage(["Café\t au", "lait"]) == of_bytes("Café au lait")
