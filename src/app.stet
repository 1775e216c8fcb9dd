// The state of the interface, and what the user can do to it.
import io
import unicode
import ./dismissals { Reason }
import ./document { Document }
import ./editor { Editor }
import ./findings { Warning }
import ./layout { Width }
import ./report
import ./span { Span }
import ./storage { Store }

const no_warning_here = "There's no warning here. Tab goes to the next one."

pub type Dialog =
  | phrases(Warning)
  | reason(Warning)
  | unsaved
  | overwrite(then_quit: Bool)
  | report(lines: Frozen<List<Text>>)
  | help

pub data App {
  pad: Editor,
  // It holds several copies of the text, and the screen's loop copies this state at each key.
  store: Frozen<Store>,
  is_done: Bool = false,
  dialog: Dialog? = none,
  typed_reason: Text = "",
  selected_phrase: Size = 0,
  // A message that's shown until the next key.
  notice: Text = "",
  // Where the top row of the screen starts.
  top: Size = 0,
  // The column that Up and Down aim for, which outlasts a shorter row.
  goal_column: Size? = none,
}

pub fn App.new(take store: Store, take draft: Document) -> App {
  App { pad: Editor.new(draft), store: Frozen.of(store) }
}

pub fn App.cursor_row(self, width: Width) -> Span {
  layout.row_away(@pad.draft.text, @pad.cursor, 0, width)
}

pub fn App.move_by_rows(edit self, count: Int, column: Size?, width: Width, selects: Bool) {
  goal = column else layout.column_of(@pad.draft.text, @cursor_row(width), @pad.cursor)
  row = layout.row_away(@pad.draft.text, @pad.cursor, count, width)
  @pad.move_to(layout.offset_at(@pad.draft.text, row, goal), selects)
  @goal_column = goal
}

pub fn App.jump(edit self, is_forward: Bool, to_dismissed: Bool) {
  if @pad.jump(is_forward, to_dismissed) { return }
  @notice = if to_dismissed { "No warnings are dismissed." } else { "There are no open warnings." }
}

pub fn App.simplify(edit self) {
  warning = @pad.current_warning() else return @notice.add(no_warning_here)
  match @pad.draft.suggestions(warning) {
    [] => @notice = "The house style has no simpler phrase for this."
    [only] => @pad.use_phrase(warning, only)
    else => (@dialog, @selected_phrase) = (:phrases(warning), 0)
  }
}

pub fn App.rewrap(edit self) {
  if not @pad.rewrap() { @notice = "There's no paragraph to rewrap here." }
}

pub fn App.dismiss_or_restore(edit self) {
  warning = @pad.current_warning() else return @notice.add(no_warning_here)
  if @pad.draft.is_open(warning) {
    @typed_reason.clear()
    @dialog = :reason(warning)
  } else {
    @pad.restore(warning)
    @notice = "The warning is open again. Ctrl-Z brings its reason back."
  }
}

pub fn App.confirm_reason(edit self, warning: Warning) {
  reason =
    Reason.of("{unicode.trim(@typed_reason)}") else return @notice.add("Give a reason first.")
  @pad.dismiss(warning, reason)
  @dialog = none
}

pub fn App.open_report(edit self) {
  written = report.write(@store.first_draft(@pad.draft), @pad.draft)
  @dialog = :report(Frozen.of(written.lines().map(line => "{line}")))
}

pub fn App.has_unsaved(self) -> Bool { @store.has_unsaved(@pad.draft) }

pub fn App.quit(edit self) {
  if @has_unsaved() { @dialog = :unsaved } else { @is_done = true }
}

// After a failure the editor stays open, so that the user can put it right and try again.
pub fn App.save(edit self, then_quit: Bool = false, overwrites: Bool = false) {
  @dialog = none
  report_name = storage.report_path(@store.path).display()
  var store = copy @store.value
  {
    if overwrites { store.accept_overwriting() }
    store.save(@pad.draft)
  } catch e {
    // It may have written some of the files.
    @store = Frozen.of(store)
    match e {
      io.Error(problem) if problem.reason is :changed => @dialog = :overwrite(then_quit)
      io.Error(problem) => @notice = "Can't save {problem.unquoted()}"
      storage.NoReport(why) =>
        @notice = "The text is saved, but not the report: {report_name} {why.message}."
    }

    return
  }

  @store = Frozen.of(store)
  @notice = "Saved. The report is in {report_name}"
  @is_done = then_quit
}
