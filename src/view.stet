// What the screen shows, and what each key does.
import extra/term_ui as ui
import ./watch { Watch }

const refresh_interval = 500ms

pub fn show() {
  _ = ui.every("refresh", refresh_interval)
  (lines_read, sources) = Watch.summary()
  ui.label(lines_read.with_noun("line", "lines"))
  for source in sources {
    if source.problem is some(problem) { ui.label("{source.name}: {problem}") }
  }

  ui.spacer()
  if ui.is_pressed(:char('q'), help: "quit") { ui.quit() }
  ui.key_help()
}
