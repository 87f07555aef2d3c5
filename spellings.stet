// Tells when two symbols are likely to be two sources' spellings of the same one.

must not panic

// Whether they're equal once A to Z are taken as a to z, and the separators are dropped.
pub spec fn look_alike(a: Str, b: Str) -> Bool { essence(a) == essence(b) }

// No byte of a longer character is ASCII, so those are kept as they are.
spec fn essence(symbol: Str) -> [u8] {
  symbol.bytes
    .filter(byte => byte is not ' ' | '.' | '-' | '/' | '_')
    .map(byte => if 'A' <= byte <= 'Z' { byte - 'A' + 'a' } else { byte })
}
