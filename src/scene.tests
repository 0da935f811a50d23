// What the tests need to write logs while the program, or a part of it, runs beside them.
import io
import tasks

pub fn append(path: Path, text: Str) { io.open_to_write(path).add(text) }

pub fn wait(time: Duration) { _ = tasks.sleep(time) }

// Starts `program`, lets `scene` act once `get_ready` has returned, and then stops the program.
pub fn play(program: fn(), get_ready: fn(), scene: fn()) {
  run_as_written()
  tasks.cancel_when(() => {
    get_ready()
    scene()
  }, program)
}
