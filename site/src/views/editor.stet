// The chart's text. The diagram and the run follow it as it's typed.
import browser
import page
import extra/code_view { CodeField, Mark }
import widgets/shortcuts
import ../bench
import ../edits
import ../language/tokens { Mistake }
import ./side

pub view Editor() {
  var text = bench.current.draft

  task follow_work {
    restart on bench.current.draft

    @text = bench.current.draft
  }

  <div class="editor">
    <div id="sheet" class="sheet">
      // Python's colors happen to suit the comments, the numbers and the conditions.
      <CodeField
        id="chart-text"
        aria-label="Chart text"
        language="python"
        marks={marks_for(bench.mistake)}
        value={edit @text}
        on.input={edits.rewrite(@text)}
        on.keydown={hear_key(event)}
      />
    </div>
    <Outcome/>
  </div>
}

pub view Outcome() {
  <p class="outcome" class.mistaken={bench.mistake is not none} role="status">
    if bench.mistake is some(mistake) {
      <button class="link" on.click={side.edit_line(mistake.at.line)}>
        "Line {mistake.at.line}"
      </button>
      ": {mistake.message} The last chart that made sense is still running."
    } else {
      states = (bench.chart.states.size - 1).with_noun("state", "states")
      transitions = bench.chart.transitions.size.with_noun("transition", "transitions")
      "{states} and {transitions}. Edits apply as you type."
    }
  </p>
}

fn marks_for(mistake: Mistake?) -> List<Mark> {
  token = mistake?.at else return []
  [Mark { line: token.line, start: token.start, end: token.start + token.text.size }]
}

// Puts the caret at the end of a line, and scrolls until that's the fourth from the top.
pub action go_to_line(line: Size) {
  restart if running

  lines = bench.current.draft.lines()
  Window.place_caret("chart-text", lines[..min(line, lines.size)].join("\n"))
  Window.focus("chart-text")

  share_above = F64(max(line - 4, 0)) / F64(lines.size + 1)
  _ = await Window.next_frame()
  field = page.rect("#chart-text") else return
  Window.scroll("sheet", 0, (field.height * share_above).to_int() else 0)
}

// The page's shortcuts leave a text field its undo keys, so the editor takes them itself.
fn hear_key(key: KeyEvent) {
  is_undo = match shortcuts.keys_of(key) {
    "mod+z" => true
    "mod+shift+z" | "mod+y" => false
    else => return
  }

  key.prevent_default()
  retrace(is_undo)
}

// The browser has one history for all of the page's fields, which doesn't know of text that the
// page has put in. So it may only change the field that has the focus, and never the editor, where
// its menu's Undo and Redo do as the keys do.
pub fn confine_browser_undo(handle: EventHandle) {
  input = browser.event_of(handle)?.as<InputEvent>() else return
  if input.input_type is not "historyUndo" | "historyRedo" { return }

  if document.active_element?.id == "chart-text" {
    input.prevent_default()
    retrace(input.input_type == "historyUndo")
  } else if input.target_element != document.active_element {
    input.prevent_default()
  }
}

// Undoes or redoes an edit. If that changes the text, the caret goes there.
action retrace(is_undo: Bool) {
  overlap if running

  field = document.get_element_by_id("chart-text")?.as<HTMLTextAreaElement>() else return
  (before, caret) = (field.value, String.slice(field.value, 0, field.selection_end).size)
  if is_undo { edits.undo() } else { edits.redo() }
  await next_draw()
  after = field.value
  if after == before { return }

  place = after[..end_of_change(before, after, caret)].utf16_size()
  field.set_selection_range(place, place)

  // A browser scrolls to the caret as a field gets the focus.
  field.blur()
  field.focus()
}

// Where the part that differs ends in `after`. Repeated text can leave a choice, which goes to the
// place nearest to the caret that `before` had.
fn end_of_change(before: Str, after: Str, caret: Size) -> Size {
  longest_tail = before.common_suffix(after).size
  past_shared_start = min(before.size, after.size) - before.common_prefix(after).size
  after.size - min(max(before.size - caret, past_shared_start), longest_tail)
}
