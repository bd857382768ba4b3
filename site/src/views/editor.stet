// The chart's text. The diagram and the run follow it as it's typed.
import page
import extra/code_view { CodeField, Mark }
import ../bench
import ../edits
import ../language/tokens { Mistake }
import ../undo_keys
import ./chart_field
import ./side

pub view Editor() {
  var text = bench.current.draft

  task follow_work {
    restart on bench.current.draft

    @text = bench.current.draft
  }

  <div class="editor">
    <div id="sheet" class="sheet">
      // Python's colors happen to suit the comments, the numbers and the conditions.
      <CodeField
        id={chart_field.id}
        aria-label="Chart text"
        language="python"
        marks={marks_for(bench.mistake)}
        value={edit @text}
        on.input={edits.rewrite(@text)}
        on.keydown={undo_keys.hear_in_editor(event)}
      />
    </div>
    <Outcome/>
  </div>
}

pub view Outcome() {
  <p class="outcome" class.mistaken={bench.mistake is not none} role="status">
    if bench.mistake is some(mistake) {
      <button class="link" on.click={side.edit_line(mistake.at.line)}>
        "Line {mistake.at.line}"
      </button>
      ": {mistake.message} The last chart that made sense is still running."
    } else {
      states = (bench.chart.states.size - 1).with_noun("state", "states")
      transitions = bench.chart.transitions.size.with_noun("transition", "transitions")
      "{states} and {transitions}. Edits apply as you type."
    }
  </p>
}

fn marks_for(mistake: Mistake?) -> List<Mark> {
  token = mistake?.at else return []
  [Mark { line: token.line, start: token.start, end: token.start + token.text.size }]
}

// Puts the caret at the end of a line, and scrolls until that's the fourth from the top.
pub action go_to_line(line: Size) {
  restart if running

  lines = bench.current.draft.lines()
  Window.place_caret(chart_field.id, lines[..min(line, lines.size)].join("\n"))
  Window.focus(chart_field.id)

  share_above = F64(max(line - 4, 0)) / F64(lines.size + 1)
  _ = await Window.next_frame()
  field = page.rect("#{chart_field.id}") else return
  Window.scroll("sheet", 0, (field.height * share_above).to_int() else 0)
}
