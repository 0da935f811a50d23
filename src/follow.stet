// Follows log files as they grow.
import io
import ./lines { Splitter }

// Each file gets a read of this size in turn, so that a flood in one doesn't starve the others.
const chunk_bytes = 65_536

// A name from the command line, and why it can't be read just now.
pub data Source { name: Text, problem: Text? = none }

// The complete lines that one read found.
pub data Batch { source: Text, lines: List<Text> }

// `is_caught_up` says that every file was read to its end.
pub data Round { batches: List<Batch>, sources: List<Source>, is_caught_up: Bool }

type Name { path: Path, source: Source, log: OpenLog? = none }

type OpenLog { file: io.File, offset: Size = 0, splitter: Splitter = Splitter.new() }

pub type Follower { names: List<Name> }

pub fn Follower.new(paths: [Path]) -> Follower {
  Follower { names: paths.map(path => Name { path, source: Source { name: path.display() } }) }
}

// Reads the next chunk of each file. One that can't be read is tried again in the next round.
pub fn Follower.poll(edit self) -> Round {
  var batches = List<Batch>(), is_caught_up = true
  for edit name in @names {
    name.source.problem = none
    {
      if name.log is none { name.log = OpenLog { file: io.open(name.path) } }
      edit log = name.log else panic("it was just opened")
      (lines, is_at_end) = log.read_chunk()
      batches.push(Batch { source: name.source.name, lines })
      if not is_at_end { is_caught_up = false }
    } catch e {
      name.source.problem = "{e.reason}"
    }
  }

  Round { batches, sources: @names.map(name => name.source), is_caught_up }
}

// Returns the lines that the next chunk completes, and whether it reached the file's end.
fn OpenLog.read_chunk(edit self) -> (List<Text>, Bool) {
  var buffer = List.filled(chunk_bytes, u8(0))
  size = @file.read_at(@offset, edit buffer)
  @offset += size
  (@splitter.push(buffer[..size]), size < chunk_bytes)
}
