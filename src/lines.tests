fn Splitter.texts(edit self, chunk: [u8]) -> List<Text> { @push(chunk).map(line => copy line.text) }

fn split(chunks: [Text]) -> List<Text> {
  var splitter = Splitter.new()
  chunks.flat_map(chunk => splitter.texts(chunk))
}

test "half a line waits for the rest" {
  expect split(["one\ntw"]) == ["one"]
  expect split(["one\ntw", "o\r", "\n\n"]) == ["one", "two", ""]
}

test "a line that isn't UTF-8 still counts" {
  var splitter = Splitter.new()
  expect splitter.texts([u8('a'), 0xff, '\n']) == ["a\u{fffd}"]
}

test "a very long line is one line, and is cut between characters" {
  expect split(["x", "é".repeat(5000), "\nnext\n"]) == ["x" + "é".repeat(2047), "next"]
}

test "just the first 4,096 bytes of a line are kept" {
  expect split(["x".repeat(4000), "x".repeat(97), "\n"]) == ["x".repeat(4096)]
}

test "a line is cut just when it has over 4,096 bytes before its line break" {
  size = each(4094..4100)
  var splitter = Splitter.new()
  expect splitter.push("x".repeat(size) + each("\n", "\r\n"))
    == [Kept { text: "x".repeat(min(size, 4096)), is_cut: size > 4096 }]
}

type Piece = letter | accent | line_break

test "it doesn't matter where a read ends" (pieces: List<Piece>, size: u8) {
  var text = ""
  for piece in pieces {
    text.add(match piece {
      :letter => "a"
      :accent => "é"
      :line_break => "\n"
    })
  }

  var splitter = Splitter.new(), lines = List<Text>()
  for chunk in text.bytes.chunks(size % 7 + 1) { lines.append(splitter.texts(chunk)) }
  parts = text.split('\n').list()
  expect lines == parts[..parts.size - 1].map(part => "{part}")
}

test "no hole before a line hides any of it" (lines: List<(u16, Text)>, size: u16) {
  var text = "", written = List<Text>()
  for (hole, part) in lines.first_items(4) {
    written.push("<{part.replace("\n", "").first_bytes(4000)}>")
    text.add("{"\0".repeat(hole)}{written[written.size - 1]}\n")
  }

  var splitter = Splitter.new(), found = List<Text>()
  for chunk in text.bytes.chunks(Int(size) + 100) { found.append(splitter.texts(chunk)) }
  expect found == written
}
