// The panel beside the diagram.
import widgets/tabs
import ../bench
import ./editor { Editor, Outcome }
import ./experiments { Story }
import ./scenario_list { ScenarioList, Tally }
import ./trace_list { TraceList }
import ./watch_list { WatchList }

table Tab   | title: Str {
  steps     | "Trace"
  editor    | "Edit chart"
  scenarios | "Scenarios"
}

var selected = Tab.steps
pub live is_editing = @selected == :editor

pub fn show_trace() { @selected = :steps }

pub fn edit_line(line: Size) {
  @selected = :editor
  editor.go_to_line(line)
}

pub view Side(has_story: Bool) {
  <aside>
    <tabs.Tabs
      id="side"
      class="tabs"
      aria-label="Side panel"
      items={Tab.all}
      selected={@selected}
      on.select={@selected = value}
    >
      view label(tab) {
        {tab.title}
        if tab == :scenarios { <Tally/> }
      }
    </tabs.Tabs>
    <tabs.Panel id="side" class="panel">
      match @selected {
        :steps => {
          if has_story { <Story/> }
          <TraceList/>
        }
        :editor => <Editor/>
        :scenarios => <ScenarioList/>
      }
      // The trace and the watches would otherwise seem to be about the text that was typed.
      if not @is_editing and bench.mistake is not none { <Outcome/> }
    </tabs.Panel>
    <WatchList/>
  </aside>
}
