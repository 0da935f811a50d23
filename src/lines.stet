// Cuts a file's bytes into complete lines, however the reads happen to divide them.

// A line of any length is counted, but only this much of it is kept. Otherwise a file with no line
// breaks would fill the memory.
const kept_bytes = 4096

// It takes two more bytes to tell that a line is longer, since one could be the CR of its CR LF.
const held_bytes = kept_bytes + 2

// What's kept of a complete line, and whether it had more.
pub data Kept { text: Text, is_cut: Bool }

// `unfinished` is the start of a line whose line break hasn't come yet.
pub type Splitter { unfinished: List<u8> = [] }

pub fn Splitter.new() -> Splitter { Splitter {} }

// Returns the lines that `chunk` completes, without their line breaks.
pub fn Splitter.push(edit self, chunk: [u8]) -> List<Kept> {
  claim result.size == chunk.count(byte => byte == '\n')

  var lines = List<Kept>(), start = 0
  for at, byte in chunk {
    if byte == '\n' {
      @keep(chunk[start..at])
      lines.push(Kept.of(@unfinished))
      @unfinished.clear()
      start = at + 1
    }
  }

  @keep(chunk[start..])
  lines
}

fn Splitter.keep(edit self, bytes: [u8]) {
  // If a file is emptied and its writer goes on from its old offset, zeros come before the line.
  text = if @unfinished.is_empty() { bytes.trim_start_chars("\0") } else { bytes }
  @unfinished.extend(text.first_items(held_bytes - @unfinished.size))
}

fn Kept.of(bytes: [u8]) -> Kept {
  line = bytes.strip_suffix("\r") else bytes
  start = if line.size < kept_bytes { line } else { line[..kept_bytes].trim_partial_char() }
  Kept { text: start.utf8_lossy(), is_cut: line.size > kept_bytes }
}
