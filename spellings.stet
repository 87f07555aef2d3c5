// Tells when two symbols are likely to be two sources' spellings of the same one.

must not panic

const separators = ascii_set(" .-/_")

// Symbols that look alike have the same key, so a set can find one among many.
pub fn key(symbol: Str) -> List<u8> {
  claim result == essence(symbol)

  symbol.bytes.filter(byte => not separators.has(byte)).map(byte => byte.lower_ascii())
}

// Whether they're equal once A to Z are taken as a to z, and the separators are dropped.
pub spec fn look_alike(a: Str, b: Str) -> Bool { essence(a) == essence(b) }

// No byte of a longer character is ASCII, so those are kept as they are.
pub spec fn essence(symbol: Str) -> [u8] {
  symbol.bytes
    .filter(byte => byte is not ' ' | '.' | '-' | '/' | '_')
    .map(byte => if 'A' <= byte <= 'Z' { byte - 'A' + 'a' } else { byte })
}
