// Recognises an email address after its account has gone, when the account library no longer can.
import sha256
import unicode

// It's a hash, so that a removed person's address isn't kept.
pub type Fingerprint = [u8; 32]

// `unicode.name_key` won't do, since signing in tells "ß" from "ss".
fn folded(text: Str) -> Text { unicode.nfc(unicode.fold_simple(unicode.nfc(text))) }

// Such as the Kelvin sign, which looks like a K.
fn passes_for_ascii(c: Char) -> Bool { c.utf8_size() > 1 and folded("{c}").is_ascii() }

// Two spellings have the same fingerprint exactly when signing in takes them as one address. The
// library doesn't give out its rule, so scenes/managers.tests compares this with it. Fingerprints
// are saved, so a change here could let a removed manager back in.
pub fn fingerprint(email: Str) -> Fingerprint {
  // Folding would turn an address with the Kelvin sign into someone else's, which has a plain K.
  // Signing in keeps those apart, and ignores only the case of A to Z in such an address. If this
  // didn't, removing the one manager would shut out the other.
  is_lookalike = email.char_list().any(passes_for_ascii)
  sha256.sha256(if is_lookalike { email.lower_ascii() } else { folded(email) })
}
