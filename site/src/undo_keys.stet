// What undo and redo do while a text field has the focus. The editor undoes the page's edits, as
// the buttons do. Any other field keeps the browser's undo, for its own text only.
import browser
import widgets/shortcuts
import ./commands
import ./edits { Direction }
import ./views/chart_field

// The page's shortcuts leave a text field its undo keys, so the editor has to pass them on.
pub fn hear_in_editor(key: KeyEvent) {
  keys = shortcuts.keys_of(key) else return
  direction = commands.direction_in_editor(keys) else return
  key.prevent_default()
  chart_field.retrace_with_caret(direction)
}

// The browser has one history for all of the page's fields, which doesn't know of text that the
// page has put in. So it may only change the field that has the focus, and never the editor, where
// its menu's Undo and Redo do as the keys do.
pub fn confine_browser_undo(handle: EventHandle) {
  input = browser.event_of(handle)?.as<InputEvent>() else return
  direction: Direction = match input.input_type {
    "historyUndo" => :undo
    "historyRedo" => :redo
    else => return
  }

  if chart_field.has_focus() {
    input.prevent_default()
    chart_field.retrace_with_caret(direction)
  } else if input.target_element != document.active_element {
    input.prevent_default()
  }
}
