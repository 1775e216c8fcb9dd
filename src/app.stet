// The state of the interface. There are no ports here.
import ./document { Document }
import ./editor { Editor }
import ./layout { Width }
import ./span { Span }

pub data App {
  pad: Editor,
  // Where the top row of the screen starts.
  top: Size = 0,
  // The column that Up and Down aim for, which outlasts a shorter row.
  goal_column: Size? = none,
}

pub fn App.new(take draft: Document) -> App { App { pad: Editor.new(draft) } }

pub fn App.cursor_row(self, width: Width) -> Span {
  layout.row_away(@pad.draft.text, @pad.cursor, 0, width)
}

pub fn App.move_by_rows(edit self, count: Int, column: Size?, width: Width, selects: Bool) {
  goal = column else layout.column_of(@pad.draft.text, @cursor_row(width), @pad.cursor)
  row = layout.row_away(@pad.draft.text, @pad.cursor, count, width)
  @pad.move_to(layout.offset_at(@pad.draft.text, row, goal), selects)
  @goal_column = goal
}
