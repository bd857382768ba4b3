// Explains how a chart runs, how to write one, and how to keep and share the work.
import icons
import widgets/dialog { Dialog }
import widgets/shortcuts
import ../commands
import ../scenarios/shelves { max_scenarios }
import ./icon_button { IconButton }

const phrases: List<(Text, Text)> = [
  ("button start, pause", "Events that you can queue. So are those listed after sensor."),
  ("signal lock", "An event that only an action raises."),
  ("var water = 0, pump = off", "Whole numbers and switches. Declare names before the states."),
  (`state Door { … }`, "A state. If it has states inside, it starts in the first."),
  (`parallel Washer { … }`, "A state whose children are all active together."),
  ("entry / pump = on, raise lock", "Actions on the way in. For the way out, write exit."),
  (
    "on timer [n > 0] / n = n - 1 -> Done",
    "A transition. Its guard, actions and target can each be left out.",
  ),
  ("-> history Running", "Go back to the child that Running was last in."),
  ("-> deep history Running", "The same at every level, as the bookmarks show."),
  ("in Shut and not (pump or water > 0)", "A condition, for a guard or a watch."),
  ("column", "Draw the next state at the top of a new column."),
]

pub view Help(on.close) {
  <Dialog class="help" aria-label="How it works" on.close={on.close()}>
    <header>
      <h2>"How it works"</h2>
      <IconButton label="Close" icon={icons.x} on.click={on.close()}/>
    </header>
    <div class="parts">
      <section>
        <h3>"What an event does"</h3>
        <Stages/>
        <h3>"Keys"</h3>
        <shortcuts.Sheet commands={commands.all}/>
      </section>
      <section>
        <h3>"Writing a chart"</h3>
        <dl class="phrases">
          for (phrase, meaning) in phrases key phrase { <dt>{phrase}</dt><dd>{meaning}</dd> }
        </dl>
        <p class="muted">
          "Click a name or an arrow in the diagram to go to its line. The drawing follows water, speed, "
          "valve, heater, pump and locked, and the states Open and Program."
        </p>
        <h3>"What a watch sees"</h3>
        <p>
          "Watching begins at the last step of entering the starting states, their entry actions included. "
          "Neither a watch nor Search sees what's only true earlier."
        </p>
        <p>
          "Tick “Only at rest”, and a watch is tested only at the end of the power-on and of each event, "
          "once every signal is taken. What's given up has no rest. The watch trips at a rest where "
          "it's true and wasn't at the rest before, or at the power-on's if it's true there. Search and "
          "scenarios go by the box too."
        </p>
      </section>
      <AboutScenarios/>
      <AboutFiles/>
    </div>
  </Dialog>
}

view AboutScenarios() {
  <section>
    <h3>"Keeping scenarios"</h3>
    <p>
      "In the Scenarios tab, “Keep this queue” stores the whole queue under a name, with the states "
      "and values that are expected after the power-on and after each event. You can keep {max_scenarios}."
    </p>
    <p>
      "Each is replayed whenever the chart or a watch changes. It fails at the first step where a "
      "watch trips, an event is refused, the run is given up, or the machine rests differently. "
      "States and variables are matched by name, and new ones aren't compared."
    </p>
    <p>
      "Show opens the trace at that step. Accept makes what happens now the expectation, but can't "
      "silence a watch."
    </p>
  </section>
}

view AboutFiles() {
  <section>
    <h3>"Sharing a file"</h3>
    <p>
      "“Save to a file” downloads the chart as typed, the queue, the watches and the scenarios."
    </p>
    <p>
      "“Open a file” replaces all four, as one change that can be undone. It asks first if anything "
      "of your own would be lost. A file that's damaged, of another kind or over a limit changes nothing."
    </p>
  </section>
}

view Stages() {
  <ol>
    <Stage tag="guard">
      "Guards are tested, innermost state first. An enabled transition wins over those of the states round it."
    </Stage>
    <Stage tag="exit">"States are left from the inside out, each after its exit actions."</Stage>
    <Stage tag="action">"The transition runs its own actions."</Stage>
    <Stage tag="enter">
      "States are entered from the outside in, each before its entry actions."
    </Stage>
    <Stage tag="signal">"Each signal that an action raised is handled in the same way."</Stage>
    <Stage tag="done">
      "Every active region is in exactly one state, and only now can the next event begin."
    </Stage>
  </ol>
}

view Stage(tag: Str, children: view()) {
  <li data-tag={tag}><span class="tag">{tag}</span><span>children()</span></li>
}
