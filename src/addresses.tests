import codec

// Saved data has these, so they must never change. This is the SHA-256 of "josé@example.com".
test "an address keeps its fingerprint" {
  expect codec.hex(fingerprint("JOSE\u{301}@Example.com"))
    == "b0a53cf19e34d05b57bced7365c6b00ddbe38d62957e863de2a66a56c3b42cea"
}
