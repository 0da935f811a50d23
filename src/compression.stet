// Tells a compressed file by its first bytes, whatever its name.

// How many bytes it takes to tell. No signature has a line break, so a file that has only part of
// one so far has no complete line yet.
pub const longest_signature = 10

pub fn is_compressed(start: [u8]) -> Bool {
  match start {
    [0x1f, 0x8b, ..] => true                                              // gzip
    [0x28, 0xb5, 0x2f, 0xfd, ..] => true                                  // zstd
    [0xfd, 0x37, 0x7a, 0x58, 0x5a, 0x00, ..] => true                      // xz
    ['B', 'Z', 'h', '0'..='9', '1', 'A', 'Y', '&', 'S', 'Y', ..] => true  // bzip2
    else => false
  }
}
