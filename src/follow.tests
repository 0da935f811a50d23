import system { FakeDisk }

with Fs, Disk, FileInfo, FileControl = FakeDisk.new()

fn append(path: Path, text: Str) { io.open_to_write(path).add(text) }

// Polls until there's nothing more to read, and returns the lines.
fn Follower.drain(edit self) -> List<Text> {
  var lines = List<Text>()
  loop {
    round = @poll()
    for batch in round.batches { lines.extend(batch.lines) }
    if round.is_caught_up { return lines }
  }
}

fn Follower.problems(edit self) -> List<Text?> { @poll().sources.map(source => source.problem) }

test "each line of each file is read once, when it's complete" {
  append("a.log", "one\ntw")
  append("b.log", "three\n")
  var follower = Follower.new(["a.log", "b.log"])
  expect follower.drain() == ["one", "three"]
  expect follower.drain() == []
  append("a.log", "o\n")
  expect follower.drain() == ["two"]
}

test "a missing file is reported, and read when it appears" {
  var follower = Follower.new(["a.log"])
  expect follower.problems() == ["no such file or folder"]
  append("a.log", "one\n")
  expect follower.drain() == ["one"] and follower.problems() == [none]
}

test "a flood in one file doesn't hold up another" {
  append("a.log", "flood\n".repeat(30_000))
  append("b.log", "quiet\n")
  var follower = Follower.new(["a.log", "b.log"])
  round = follower.poll()
  expect not round.is_caught_up and round.batches[1].lines == ["quiet"]
  expect round.batches[0].lines.size + follower.drain().size == 30_000
}
