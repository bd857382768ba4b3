// The editor's text area, as the browser has it: its id, its focus and its caret.
import browser
import ../edits { Direction }

pub const id = "chart-text"

pub fn has_focus() -> Bool { document.active_element?.id == id }

// Undoes or redoes an edit. If that changes the text, the caret goes there.
pub action retrace_with_caret(direction: Direction) {
  overlap if running

  field = document.get_element_by_id(id)?.as<HTMLTextAreaElement>() else return
  (before, caret) = (field.value, String.slice(field.value, 0, field.selection_end).size)
  edits.retrace(direction)
  await next_draw()
  after = field.value
  if after == before { return }

  place = after[..end_of_change(before, after, caret)].utf16_size()
  field.set_selection_range(place, place)

  // A browser scrolls to the caret as a field gets the focus.
  field.blur()
  field.focus()
}

// Where the part that differs ends in `after`. Repeated text can leave a choice, as to which 0 was
// cut from 1200, and that goes to the place nearest to the caret that `before` had.
fn end_of_change(before: Str, after: Str, caret: Size) -> Size {
  growth = after.size - before.size

  // All that follows the change has to be the same in both texts.
  earliest = after.size - before.common_suffix(after).size

  // Text that was only added or cut may have been as far on as the two texts start alike.
  latest = before.common_prefix(after).size + max(growth, 0)
  if latest <= earliest { return earliest }

  moved_caret = caret + growth
  moved_caret.clamp(earliest, latest)
}
