# Stepping a Washer's Statechart

What happens if someone pauses during a drain? This page lets the designer of a washing machine's controls find out. You write a *statechart*, a diagram of states nested inside others, and queue button presses and sensor events. The page replays them one small step at a time, and shows every guard that's tested and every exit, action and entry. A *watch* is a condition, such as water in the drum with the door unlocked, that stops the replay when it turns true.

## Starting it

You need Stet, and Node 22.15 or later. Run `stet run --watch` in this folder, and open http://127.0.0.1:8080. The page has no server of its own, and keeps your work in the browser.

It opens on the first of five experiments, whose chart has a flaw. Press **Play** to see it, or follow the steps below with a chart of your own. **Help** lists the chart's syntax and the keys.

## Checking a chart

1. To start from nothing, press **Clear** above the queue, and remove both watches with their **×** buttons.
2. Open the **Edit chart** tab, and paste this over all of the text. The diagram draws itself, and a click on a name or an arrow goes to its line.

   ```
   button start, pause
   sensor drum_full, drum_empty
   var water = 0, locked = off

   state Idle { on start -> Running }
   state Paused { on start -> history Running }

   column
   state Running {
     entry / locked = on
     exit / locked = off
     on pause -> Paused

     state Filling {
       entry / water = 100
       on drum_full -> Draining
     }
     state Draining { on drum_empty / water = 0 -> Spinning }
     state Spinning
   }
   ```

3. Type `water > 0 and not locked` in the field under **Watches**, and press **Add watch**.
4. Under the diagram, press `start`, `drum_full` and `pause`, in that order. They join the queue, where they can be dragged into another order, and the replay runs them.
5. The replay stops at "19 / 22", and says "Running's exit action changes locked from on to off." An alarm says "Watch tripped: water > 0 and not locked". So a pause during a drain unlocks a full drum. The **Trace** tab lists the steps that led there, and a click on one, the slider or the arrow keys will take you back through them.
6. Press the watch's **Search** button, which tries every order of events. It says "The shortest way is start → pause."
7. In the chart, change `on pause` to `on pause [water == 0]`. The watch now says "Never true in this run", and another Search says "No order of events can trip it."

To find out at once if a later edit breaks this, keep the queue in the **Scenarios** tab. To hand the work to a colleague, press **Save to a file**.

## The rules

A rule that's *proved* holds for every chart and every queue. The proofs cover how the answers are worked out. Reading the text that you type, and all that the page draws, says and does with those answers, are only tested.

### Running a chart

These rules are proved.

- **Each queued event arrives in order, and finishes before the next begins.** It finishes once every signal that it raised has been taken, in the order that they were raised. The end of an event, or of the power-on, is called a *rest*. If a signal is still waiting after 1,000 steps, the run is *given up* instead, and no later event begins.
- **Only buttons and sensors are heard from the queue.** Any other event is *refused* as it arrives, and changes nothing.
- **At a rest, every active region has exactly one active child,** and an active parallel state has all of its children. Even in the middle of a transition, no region has two, and no state is active without its parent.
- **An inner state's enabled transition wins over its parent's.** A transition is enabled if it's for this event, its state is active, and any guard is true. It's chosen unless an enabled one outranks it, by being further in or earlier in the same state. An event or a signal is ignored just when none is enabled.
- **All of an event's guards are tested before any transition fires.** The trace has the true result of each that's in an active state, or says that its transition is outranked.
- **The chosen transitions fire one after another, in the order that they're written, and no other fires.** One whose state has been left by an earlier one is preempted instead, and the trace says so. One that fires ends with its target active. (SCXML would run all of their exits first.)
- **Exits run from the inside out, and entries from the outside in,** each as a step in the trace. Take the innermost state that holds both ends of a transition, which may be one of the ends. Every active state inside it is left. It's left too, and entered again, if it's one of the ends or is parallel. Nothing outside it is left, entered or preempted, so one part of a parallel state can restart while the others carry on, unlike in SCXML. A transition with no target leaves nothing.
- **The parts of a parallel state are entered in the order that they're written,** and are left in the opposite order.
- **Every action runs once, in the order that's written.** A state's exit actions come just before it's left, a transition's own between its exits and its entries, and a state's entry actions just after it's entered. Nothing else changes a variable or raises a signal.
- **A resumed state goes back to the child that it was last in.** History does that for its target, and deep history at every level inside it too. Any other region, and one with nothing to remember, starts in its first child, unless the target is inside it.

It's only tested that reading a chart keeps the order that's written, and refuses a name that's used twice. The whole way from text to trace is also compared with a separate, plain interpreter, on random charts.

### Watches and Search

A watch looks at every step from the last one of entering the starting states, their entry actions included. So `not in Dry` doesn't trip merely because Dry hasn't been entered yet, but it can trip between an exit and an entry. If you tick the watch's **Only at rest**, it looks only at rests. That suits `in Running and not in Locked`, which is true for a few steps as the first experiment's wash starts, when nobody could pull the door. Nothing sees what's true where a watch doesn't look.

These rules are proved.

- **A watch trips exactly where it sees its condition true, unless that was also true when it last looked.** [conditions.stet](site/src/machine/conditions.stet) defines what a condition means.
- **If Search says that no order of events can trip a watch, then no queue does,** however long it is, and nor does the power-on. If it only says that of queues up to some length, none of those does.
- **A queue that Search gives does what Search says of it, and no shorter one trips the watch.** Its replay trips the watch in its last event and no sooner, or is given up in its last event. With no events, that happens in the power-on.
- **Switching a watch on or off changes no other setting of any watch,** and ticking or unticking "Only at rest" changes nothing else in the work.

These are only tested.

- A condition is listed only once, and its "Only at rest" starts unticked, as it does in saved work that lacks it.
- Play and "Finish an event" stop with an alarm where a watch that's on trips. The slider and the trace jump past.
- Search always ends with a finding, counts situations rightly, and reports the trip if an event or the power-on both trips the watch and is given up. Its findings are compared with all that the plain interpreter can reach.
- A finding is shown only while the last good chart and "Only at rest" are as they were for that search.

### Scenarios

A scenario is a named queue, with the active states and the variables' values that are expected at each rest. It's checked from the power-on, against the chart that the trace shows and the watches that *count*, which are those that are on and have no mistake.

These rules are proved.

- **A scenario fails exactly when a watch that counts trips, an event is refused, the run is given up, or a rest isn't as expected.** The verdict gives the earliest such step and its event, with every watch that trips there or every difference. So if it passes, all of its events were run, and no watch that counts saw its condition true.
- **States and variables are matched by name,** and those that are newer than the expectation aren't compared. A state that's gone counts as inactive. A variable that's gone, or has changed between number and switch, is a difference.
- **"Keep this queue" and Accept store just what the run has at each rest,** so that run then has no difference, provided that the chart uses no name twice. Neither can silence a watch. Both are refused for a run that has a refused event or is given up.
- **There are at most 30 scenarios, and their names differ,** as "Boot" and "boot" do. A name is trimmed, and has 1 to 60 characters (Unicode code points).
- **Keep, Accept and Rename are refused only for those reasons,** and then change nothing. None of them, nor Remove, changes another scenario, and Rename changes only the name.
- **Applying an edited chart, queuing an event, switching a watch and loading an experiment change no scenario.** For the other edits of the queue and the watches, that's only tested.

These are only tested.

- Keep takes the whole queue, wherever the replay stands.
- Every scenario is checked again when the chart or a watch changes, and the tab's title says how many fail. During a long check, the title says so and the old verdicts are dimmed.
- A verdict names a watch that trips in preference to a difference at the same rest. Verdicts are compared with the plain interpreter's, on random edits of random charts.
- **Show** loads a scenario's queue, and opens the trace at the failing step, or at the start if it passes.

### Keeping your work

Your *work* is the editor's text, the last good chart, the queue, the watches and the scenarios. The last good chart keeps running while the text has a mistake.

These rules are proved.

- **A saved file opens with the same work,** and so gives the same verdicts. That leaves out one check, which refuses a file whose last good chart can't be read, whose queues are too long, or that lists a watch twice. That this never refuses work that you've saved is only tested.
- **When work is to be replaced, what would be lost is worked out in full.** Each part of it is counted and named, unless it's still there afterward or an experiment could bring it back. A queue is still there if it's the start of one that is, or of a scenario's. A watch is still there whether it's on or off, but not if its "Only at rest" differs, and a scenario only if it has the same name, queue and expectation. Nothing is counted if nothing would change, and one yes covers it all while the work stays as it is.

These are only tested.

- **An experiment, a file, or a queue from Search or Show asks before it causes such a loss.** If another tab adds to the loss while the question is open, even by one watch, it asks again and names all of it.
- **Open a file** replaces all of the work. A file that's damaged, of another kind or over a limit is refused with a message, and changes nothing.
- **Every change to the work can be undone and redone,** however many there have been, until you leave the page or change the work in another tab. Opening a file is one change, and so is typing with no pause of two seconds. The longest session that's tested has 1,000 changes, and its speed was only measured by hand.
- **In the editor, Ctrl+Z and Ctrl+Shift+Z do what the Undo and Redo buttons do,** and Ctrl+Y redoes too. The editor keeps the focus, and if its text changes, the caret goes to the end of the change and into view. In any other text field, those keys can only change that field's own text.

### What the page keeps in view

These rules are only tested.

- The replay starts at the power-on's rest. A trip there shows its alarm at once, but to see an earlier one, you have to click the watch's step, or rewind and play.
- A changed chart sends the replay back to the last finished event. A change to an event that has begun sends it to just before that event, and any change in another tab sends it to the start. Changing a watch or checking the scenarios doesn't move it.
- A queued event stays, and is marked, if an edit takes it out of the chart or makes it a signal.
- A new watch or scenario scrolls into view, and so does the answer to Search, Accept or Rename. An answer that's taller than its list shows from its start.

### What the proofs assume

The proofs don't rule out a crash or a hang. They trust the browser's JSON parser, and assume that the list of steps that an event has to take can always be worked out. [scripts.stet](site/src/machine/scripts.stet) defines that list, and [traces.stet](site/src/machine/traces.stet) says which step may follow which. That a chart's states form a tree, with inner transitions listed first, is checked each time that it's read.

## Limits

- A chart has at most 60 states and 120 transitions, and a queue has at most 60 events.
- In a crowded chart, labels may overlap. One at those limits can hold the page for a few seconds each time that it's drawn, and one of about 60 states, each inside the last, can hold it for 10 to 20 seconds.
- A number stops at ±999,999. The replay says when one does, but Search doesn't say when its answer rests on that limit.
- The Scenarios tab can say "0 failing" while a watch is off or has a mistake, and a file can switch a watch off without asking. Only a line inside the tab says that a watch isn't counted.
- Saved work that can't be read gives way to the first experiment, with no notice. A browser that crashes can lose the last minute of your work.
- A file has no checksum, so a change that leaves it well formed, such as another digit, isn't noticed.
- Stet's pages are experimental, and this one has only been tried in Chromium.

## The code

`stet test` runs the tests, some of which need Chromium. `stet prove` proves the claims, and `stet release` writes the site to site/dist. All of the code is in site/src.

- **The rules have no vars or views.** machine/ runs a chart, language/ reads its text, diagram/ lays it out, replay/ has the narration, the watches and Search, and scenarios/ keeps and judges scenarios. work.stet defines the work, work_file.stet writes and reads it, samples.stet has the experiments, and losses.stet works out what replacing the work would lose.
- **The page's state** is in bench.stet, player.stet, checker.stet and edits.stet, and views/ draws it. commands.stet lists the keys, and undo_keys.stet governs undo in text fields.
- **Only the prover uses** the proofs/ folders, and machine/'s scripts.stet, history.stet, promises.stet and determinism.stet.
- **The tests share** the charts and work in fixtures.tests, and the ways to drive the page in helpers.tests. readme.tests follows the steps under [Checking a chart](#checking-a-chart).

The plain interpreter is in machine/model.tests. It and the spec functions may look like copies of the code that they check. Keep them apart, since one slip would otherwise change both.

The page uses Stet's look, icons, panes, zoomable, sortable, code_view, undo, dialog, tabs, menus, toasts, uploads, tooltips and shortcuts. It leaves these parts:

- **data_table** would let sorting or filtering hide the order that the trace is there to show, and the scenarios have no columns.
- **tree_view** would only repeat the nesting that the diagram shows.
- **combobox** picks from a list, and a watch is a whole condition.
- **toasts** go with a timer, so they don't suit a watch's alarm, which comes and goes with its step.
- **filters** lacks what guards need, which is `in State`, sums, and names that are checked against the chart.
