// The state of the screen, and what the user can do to it.
import ./ranking { Order, Row }
import ./watch { Board, Watch }

// `selected` is a row of the board, or 0 if it has none. `first_column` is how far the patterns are
// scrolled sideways. `order` is the one that's been asked for, which a frozen board may not have.
pub data App {
  board: Frozen<Board>,
  selected: Size = 0,
  first_column: Size = 0,
  order: Order = :usual,
  is_frozen: Bool = false,
  shows_details: Bool = false,
}

pub fn App.new() -> App { App { board: Frozen.of(Watch.board(:usual)) } }

pub fn App.selected_row(self) -> read Row? { @board.rows.get(@selected) }

// Takes a new board. The cursor follows its pattern, unless it's on the list's top row. There it
// stays, so that an unattended screen always shows what has been lifted.
pub fn App.refresh(edit self) {
  claim if old @is_frozen { identical(self, old self) }
  claim @is_frozen == old @is_frozen and @order == old @order
  claim if not @is_frozen {
    last Watch.board(asked) returned latest and asked == @order and identical(@board.value, latest)
  }

  if @is_frozen { return }
  followed = if @selected > 0 or @shows_details { @selected_row()?.id } else { none }
  @board = Frozen.of(Watch.board(@order))
  id = Watch.current_id(followed else return)
  @selected = @board.rows.find_where(row => row.id == id) else panic("patterns only go by merging")
}

pub fn App.toggle_freeze(edit self) {
  claim @is_frozen == not old @is_frozen
  claim if @is_frozen { identical(@board, old @board) }

  @is_frozen = not @is_frozen
  @refresh()
}

// A frozen board keeps its order until it's resumed.
pub fn App.toggle_order(edit self) {
  claim @order != old @order and @is_frozen == old @is_frozen
  claim if @is_frozen { identical(@board, old @board) }

  // It only looks at what has been read, so it can't change a count or a mark.
  claim never uses Watch except [Watch.board, Watch.current_id]

  @order = if @order is :usual { :errors_first } else { :usual }
  @refresh()
}

// Marks the selected pattern as familiar, or takes its mark off.
pub fn App.toggle_familiar(edit self) {
  claim @is_frozen == old @is_frozen
  claim if @is_frozen { @board.differs_only_in_marks(old @board) }

  // A mark is for the words in the row under the cursor.
  claim before Watch.mark(id, shown) {
    (old self).selected_row() is some(seen)
      and id == seen.id
      and shown == seen.pattern.template.words
  }

  claim before Watch.unmark(id) { (old self).selected_row() is some(seen) and id == seen.id }

  row = @selected_row() else return
  is_familiar = not row.pattern.is_familiar
  if is_familiar { Watch.mark(row.id, row.pattern.template.words) } else { Watch.unmark(row.id) }
  if @is_frozen {
    @board.edit_value(board => board.set_familiar(@selected, is_familiar))
    return
  }

  // The cursor doesn't sink with a pattern that's dismissed. It stays for the next one.
  place = @selected
  @refresh()
  if is_familiar and not @shows_details { @selected = min(place, @selected) }
}
