// Explains how a chart runs, and how to write one.
import icons
import widgets/dialog { Dialog }
import widgets/shortcuts
import ../commands
import ./icon_button { IconButton }

const phrases: List<(Text, Text)> = [
  ("button start, pause", "Events that you can queue. So are those listed after sensor."),
  ("signal lock", "An event that only an action raises."),
  ("var water = 0, pump = off", "Whole numbers and switches. Declare names before the states."),
  (`state Door { … }`, "A state. If it has states inside, it starts in the first."),
  (`parallel Washer { … }`, "A state whose children are all active together."),
  ("entry / pump = on, raise lock", "Actions on the way in. For the way out, write exit."),
  (
    "on timer [n > 0] / n = n - 1 -> Done",
    "A transition. Its guard, actions and target can each be left out.",
  ),
  ("-> history Running", "Go back to the child that Running was last in."),
  ("-> deep history Running", "The same at every level, as the bookmarks show."),
  ("in Shut and not (pump or water > 0)", "A condition, for a guard or a watch."),
  ("column", "Draw the next state at the top of a new column."),
]

pub view Help(on.close) {
  <Dialog class="help" aria-label="How it works" on.close={on.close()}>
    <header>
      <h2>"How it works"</h2>
      <IconButton label="Close" icon={icons.x} on.click={on.close()}/>
    </header>
    <div class="parts">
      <section>
        <h3>"What an event does"</h3>
        <Stages/>
        <h3>"Keys"</h3>
        <shortcuts.Sheet commands={commands.all}/>
      </section>
      <section>
        <h3>"Writing a chart"</h3>
        <dl class="phrases">
          for (phrase, meaning) in phrases key phrase { <dt>{phrase}</dt><dd>{meaning}</dd> }
        </dl>
        <p class="muted">
          "Click a name or an arrow in the diagram to go to its line. The drawing follows water, speed, "
          "valve, heater, pump and locked, and the states Open and Program."
        </p>
        <h3>"What a watch sees"</h3>
        <p>
          "Watching begins at the last step of entering the starting states, their entry actions included. "
          "Neither a watch nor Search sees what's only true earlier."
        </p>
      </section>
    </div>
  </Dialog>
}

view Stages() {
  <ol>
    <Stage tag="guard">
      "Guards are tested, innermost state first. An enabled transition wins over those of the states round it."
    </Stage>
    <Stage tag="exit">"States are left from the inside out, each after its exit actions."</Stage>
    <Stage tag="action">"The transition runs its own actions."</Stage>
    <Stage tag="enter">
      "States are entered from the outside in, each before its entry actions."
    </Stage>
    <Stage tag="signal">"Each signal that an action raised is handled in the same way."</Stage>
    <Stage tag="done">
      "Every active region is in exactly one state, and only now can the next event begin."
    </Stage>
  </ol>
}

view Stage(tag: Str, children: view()) {
  <li data-tag={tag}><span class="tag">{tag}</span><span>children()</span></li>
}
