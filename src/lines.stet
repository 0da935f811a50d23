// Cuts a file's bytes into complete lines, however the reads happen to divide them.

// A line of any length is counted, but only this much of it is kept. Otherwise a file with no line
// breaks would fill the memory.
const kept_bytes = 4096

// `unfinished` is the start of a line whose line break hasn't come yet.
pub type Splitter { unfinished: List<u8> = [] }

pub fn Splitter.new() -> Splitter { Splitter {} }

// Returns the lines that `chunk` completes, without their line breaks.
pub fn Splitter.push(edit self, chunk: [u8]) -> List<Text> {
  claim result.size == chunk.count(byte => byte == '\n')

  var lines = List<Text>(), start = 0
  for at, byte in chunk {
    if byte == '\n' {
      @keep(chunk[start..at])
      lines.push(to_text(@unfinished))
      @unfinished.clear()
      start = at + 1
    }
  }

  @keep(chunk[start..])
  lines
}

fn Splitter.keep(edit self, bytes: [u8]) {
  // If a file is emptied and its writer goes on from its old offset, zeros come before the line.
  text = if @unfinished.is_empty() { bytes.trim_start_chars("\0") } else { bytes }
  @unfinished.extend(text.first_items(kept_bytes - @unfinished.size))
}

fn to_text(line: [u8]) -> Text {
  if line.size == kept_bytes { return line.trim_partial_char().utf8_lossy() }
  (line.strip_suffix("\r") else line).utf8_lossy()
}
