// What each key does in the text.
import extra/tui { Event, Key, Mods }
import ./app { App }
import ./layout { Width }

pub const guide = [
  ("Tab, Shift-Tab", "go to the next or previous open warning"),
  ("Ctrl-R", "replace jargon with a simpler phrase"),
  ("Ctrl-D", "dismiss a warning with a reason, or restore it"),
  ("Ctrl-E", "go to the next dismissed warning"),
  ("Ctrl-L", "rewrap the paragraph or list item"),
  ("Ctrl-P", "preview the report"),
  ("Ctrl-S, Ctrl-Q", "save the text and the report, quit"),
  ("Arrows, Home, End", "move: with Ctrl further, with Shift selecting"),
  ("Ctrl-A", "select everything"),
  ("Ctrl-X", "cut the selection, or else the whole sentence"),
  ("Ctrl-C, Ctrl-V", "copy the selection, paste"),
  ("Ctrl-W", "delete the word before the cursor"),
  ("Ctrl-Z, Ctrl-Y", "undo, redo"),
]

// Returns false for an event that isn't for the text. `width` and `height` are the page's.
pub fn handle(edit state: App, event: Event, width: Width, height: Size) -> Bool {
  goal_column = state.goal_column.take()
  match event {
    :paste(text) => state.pad.insert(text.replace("\r\n", "\n").replace("\r", "\n"))
    :key(key, mods) => if rows_moved(key, height) is some(count) {
      state.move_by_rows(count, goal_column, width, mods.has_shift)
    } else if destination(state, key, mods, width) is some(at) {
      state.pad.move_to(at, mods.has_shift)
    } else {
      return change_text(edit state, key, mods) or run_command(edit state, key, mods)
    }
    else => return false
  }

  true
}

fn rows_moved(key: Key, height: Size) -> Int? {
  page = max(height - 1, 1)
  match key {
    :up => -1
    :down => 1
    :page_up => -page
    :page_down => page
    else => none
  }
}

fn destination(state: App, key: Key, mods: Mods, width: Width) -> Size? {
  pad = state.pad
  goes_far = mods.has_ctrl or mods.has_alt
  match key {
    :left => if goes_far { pad.previous_word() } else { pad.previous_char() }
    :right => if goes_far { pad.next_word() } else { pad.next_char() }
    :home if goes_far => 0
    :end if goes_far => pad.draft.text.size
    :home => state.cursor_row(width).start
    :end => layout.offset_at(pad.draft.text, state.cursor_row(width), Int.max_value())
    else => none
  }
}

fn run_command(edit state: App, key: Key, mods: Mods) -> Bool {
  match (key, mods) {
    (:tab, _) => state.jump(is_forward: not mods.has_shift, to_dismissed: false)
    (:char('e'), :ctrl) => state.jump(is_forward: true, to_dismissed: true)
    (:char('r'), :ctrl) => state.simplify()
    (:char('d'), :ctrl) => state.dismiss_or_restore()
    (:char('l'), :ctrl) => state.rewrap()
    (:char('s'), :ctrl) => state.save()
    (:char('p'), :ctrl) => state.open_report()
    (:char('g'), :ctrl) | (:function(1), _) => state.dialog = :help
    (:char('q'), :ctrl) | (:char('c'), :ctrl) => state.quit()
    else => return false
  }

  true
}

fn change_text(edit state: App, key: Key, mods: Mods) -> Bool {
  edit pad = state.pad
  match (key, mods) {
    (:char(char), :plain) => pad.type_char(char)
    // Ctrl-J is a line break in a paste, on a terminal that doesn't announce pastes.
    (:enter, _) | (:char('j'), :ctrl) => pad.type_char('\n')
    (:backspace, :alt) | (:char('w'), :ctrl) => pad.delete_to(pad.previous_word())
    (:backspace, _) | (:char('h'), :ctrl) => pad.delete_to(pad.previous_char())
    (:delete, _) => pad.delete_to(pad.next_char())
    (:char('a'), :ctrl) => {
      pad.move_to(0)
      pad.move_to(pad.draft.text.size, selects: true)
    }
    (:char('x'), :ctrl) => pad.cut()
    (:char('c'), :ctrl) if pad.has_selection() => pad.copy_selection()
    (:char('v'), :ctrl) => pad.paste()
    (:char('z'), :ctrl) => pad.undo()
    (:char('y'), :ctrl) => pad.redo()
    else => return false
  }

  true
}
