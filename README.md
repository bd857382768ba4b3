# Stepping a Washer's Statechart

What happens if someone pauses during a drain? This page feeds button presses and sensor events through a washing machine's nested, parallel states, one small step at a time. It shows every guard that's tested and every exit, action and entry, in a diagram, in a trace and on a drawing of the washer.

It's written in Stet, whose pages are experimental, and has only been tried in Chromium. It has no server.

    stet run --watch    # serves it at http://127.0.0.1:8080, and needs Node 22.15 or later
    stet prove          # proves the claims
    stet test           # runs the tests, some of which need Chromium
    stet release        # writes the site to site/dist

## Using it

- **Press Play.** The first chart has a flaw, and a watch stops the replay at the action that unlocks a full drum. Rewind from there, or play on and flood the floor. Four more experiments follow.
- **Step** with the arrow keys, the slider or a click in the trace.
- **Queue events** with the buttons under the diagram, and drag them into another order.
- **Edit the chart** as text. The diagram lays itself out, and a click on a name or an arrow goes to its line. Help lists the syntax, and [washer.chart](site/src/washer.chart) is an example.
- **Add a watch,** such as `in Open and speed > 0`. Tick **Only at rest** to leave out what's true only in the middle of an event. Its **Search** button tries every order of events. It gives the shortest that trips the watch, says that none can, or says how far it got.
- **Keep a queue as a scenario,** and see which later edits break it. **Save to a file** to hand the work to a colleague.

Your work is saved in the browser, though one that crashes can lose the last minute of it. A watch or a scenario that you've just added is scrolled into view, and so is the answer to Search, Accept or Rename. An answer that's taller than its list shows from its start.

## Undoing and replacing

- **Every edit can be undone and redone,** however many there have been, until you leave the page or change it in another tab. Typing with no pause of two seconds is one edit.
- **In the editor, Ctrl+Z and Ctrl+Shift+Z do what the Undo and Redo buttons do,** and Ctrl+Y redoes too. The editor keeps the focus. If its text changes, the caret goes to the end of the change, and into view.
- **In any other text field,** those keys can only change that field's own text.
- **An experiment, a file, or a queue from Search or a scenario asks before it replaces anything of your own.** Your chart is both the editor's text and the last good chart, which may still be running.
- **Replace drops only what would have been lost when the question was asked.** If another tab has added to that, it asks again and names all of it. So a question about your watches comes again if there's one more of them, but not if there's one fewer.

## Watches that look only at rest

`in Running and not in Locked` trips as soon as a wash starts, since Running is entered a few steps before its lock signal is taken. Nobody could pull the door in that instant. Tick **Only at rest** in the watch's row, and its condition is tested only at rests.

- **A rest** is the end of the power-on or of an event, once all of its signals are taken. One that's given up has none.
- **The watch trips** at a rest where it's true and wasn't at the rest before, or at the power-on's rest if it's true there. What's true between rests makes no difference.
- **It's a trip like any other** for Play, "Finish an event", the alarm, Search and scenarios. Search's finding is only shown while the box is as it was for that search. If a scenario also differs at that rest, its verdict names the watch.
- **The box starts unticked,** also in work and files that were saved before there was one. It's separate from switching the watch on and off, and a condition is still listed only once.
- **Ticking or unticking it** doesn't move the replay, can be undone, and is saved with the work and in a file. An experiment or a file asks before it changes the box, unless an experiment could bring that watch back as it was.

## Scenarios

A scenario is a named queue, with what's expected at each rest: which states are active, and every variable's value, at the end of the power-on and of every event.

- **Keep this queue,** in the Scenarios tab, stores the whole queue, wherever the replay stands. A queue with a refused event, or whose run is given up, can't be kept. One that trips a watch can.
- **There are at most 30.** Names are trimmed, have 1 to 60 characters (Unicode code points), and must differ. "Boot" and "boot" do.
- **Each is checked** from the power-on, against the chart that the trace shows and the present watches, whenever either changes. The tab's title says how many fail. Checking never moves the replay. Many long scenarios take a moment, during which the title says so and the old verdicts are dimmed.
- **It fails at the earliest step** at which a watch trips, an event is refused, the run is given up, or the machine rests differently than expected. A watch that's switched off or has a mistake doesn't count.
- **States and variables are matched by name.** Those that the chart didn't have when the expectation was stored aren't compared, and nor are the steps between rests. A state that's gone counts as inactive. A variable that's gone, or has changed between number and switch, is a difference.
- **Show** loads its queue, and opens the trace at the failing step, or where the power is on if it passes.
- **Accept** makes what happens now the expectation, new states and variables included. It can't silence a watch, and is refused for a run that couldn't be kept. Nothing else changes what a scenario expects.

Scenarios are saved with the rest of the work, and every change to them can be undone. An experiment leaves them in place. Nothing asks before replacing a queue that a scenario holds, whether as its whole queue or as the start of it.

## Files

**Save to a file** downloads the chart as typed, the queue, the watches and the scenarios. If the text has a mistake, the last good chart goes with it, so the verdicts are the same wherever it's opened.

**Open a file** replaces all four, as one change that can be undone. It asks first if anything of your own would be lost, which includes a scenario that the file has under another name or with another expectation. A file that's damaged, of another kind or over a limit is refused with a message, and changes nothing.

## The rules it keeps

These rules are proved for every chart and every queue. Reading the text that you type, and showing the results on the page, are [only tested](#whats-only-tested).

### Running a chart

- **When an event finishes, every active region has exactly one active child,** and an active parallel state has all of its children. Even in the middle of a transition, no region has two, and no state is active without its parent.
- **An inner state's enabled transition wins over its parent's.** A transition is enabled if it's for this event, its state is active, and any guard is true. It's chosen unless an enabled one outranks it, by being further in or earlier in the same state.
- **Every guard's test is in the trace, with its true result,** if its state is active and it's for this event. If its transition is outranked, the trace says that instead. A button, a sensor or a raised signal is ignored just when no transition is enabled.
- **Each chosen transition fires, and no other does,** unless an earlier one has left its state. Then the trace says that it's preempted. One that fires ends with its target active.
- **Exits run from the inside out, and entries from the outside in.** Take the innermost state that holds both ends of a transition, which may be one of the ends. Every active state inside it is left. It's left too, and entered again, if it's one of the ends or is parallel. No other state is left, and none is left or entered without a step in the trace.
- **A transition within one part of a parallel state keeps to that part,** even if it starts or ends at the part itself. No state outside the part is left or entered, runs its actions, or has a transition preempted.
- **Every action runs once, in its place, and in the order that's written.** A state's exit actions come just before it's left, a transition's own between its exits and its entries, and a state's entry actions just after it's entered. Nothing else changes a variable or raises a signal.
- **A resumed state goes back to the child that it was last in.** History does that for its target, and deep history at every level inside it too. Any other region starts in its first child, unless the target is inside it.
- **Each queued event arrives, in order, and finishes before the next begins.** It doesn't finish while a signal is waiting, and signals go in the order that they were raised. The one exception is a run that's given up, which happens just when a signal is still waiting after an event's 1,000 steps.
- **Only buttons and sensors are heard from the queue.** Any other queued event is refused as it arrives, and changes nothing.

### Watches and Search

Watching begins at the last step of entering the starting states, their entry actions included. The *watched steps* are all those from there on, or just the rests for a watch that's only at rest. Nothing here covers what's true at any other step.

- **A watch that's only at rest trips at exactly the rests where its condition has turned true,** the power-on's included. It never trips in the middle of an event, or while a signal is waiting.
- **Any other watch trips at exactly the steps where its condition turns true,** and at the first watched step if it's true there. Sums, comparisons, `and`, `or` and `not` are worked out as [conditions.stet](site/src/machine/conditions.stet) defines them.
- **If Search says that no order of events can trip a watch, then no queue does,** however long it is, and nor does the power-on. If it says that no queue up to some length does, none does. If it gives a shortest way, no shorter queue trips the watch.
- **A queue that Search gives does what Search says of it.** Its replay trips the watch in its last event and no sooner, or is given up in its last event. With no events, that's as the power comes on.

### Scenarios and files

- **A scenario fails exactly when a watch trips, an event is refused, the run is given up, or a rest isn't as expected.** The verdict gives the earliest such step and its event, with every watch that trips there or every difference. A watch counts if it's on and has no mistake.
- **If a scenario passes, all of its events were run,** and no watch that counts was true at any watched step.
- **Keep and Accept store just what the run had at each rest,** so that run then has no difference. This assumes that no two states, and no two variables, share a name.
- **Keep, Accept and Rename are refused only for the reasons under [Scenarios](#scenarios),** and then change nothing. None of them, nor Remove, changes another scenario, and Rename changes only the name. There are never more than 30 scenarios, or two with one name.
- **Ticking or unticking a watch's box changes nothing else in the work,** and switching a watch on or off leaves its box alone.
- **Applying an edited chart, queuing an event, switching a watch and loading an experiment change no scenario.** For the page's other edits, that's only tested.
- **A saved file opens with the same chart, queue, watches and scenarios,** which are all that a verdict depends on. The proof leaves out one check, which refuses a file whose last good chart can't be read, whose queues are too long, or that lists a watch twice. That this check never refuses work that you've saved is only tested.

### Asking before a loss

- **What a question is about leaves nothing out.** The editor's text, the last good chart, the queue, each watch and each scenario is either among what was agreed to, under a part that the question names, or is still there afterward or in an experiment. A queue counts as there if it's the start of one that is, or of a scenario's, and a watch whether it's on or off.
- **There's nothing to ask if nothing would change,** and one yes is enough while the work stays as it is.

That's the working out of what would be lost. That the page shows the question, and works it out again after each yes, is only tested.

### What the proofs assume

They don't rule out a crash or a hang. They trust the browser's JSON parser, and assume that the list of steps that an event has to take can always be worked out. [scripts.stet](site/src/machine/scripts.stet) defines that list, and [traces.stet](site/src/machine/traces.stet) says which step may follow which. That a chart's states form a tree, with inner transitions listed first, is checked each time that it's read.

### What's only tested

- Reading the text of a chart or a watch, which includes keeping things in the order that they're written and refusing a name that's used twice. The whole way from text to trace is compared, step by step, with a separate, plain interpreter on random charts that have variables, guards, actions and history.
- Search's count of situations, that it comes to a verdict at all, and that it reports the trip when a power-on or an event both trips the watch and is given up. Its findings are compared with all that the plain interpreter can reach, at any step and at rests.
- That work and files from before there was an "Only at rest" box open with it unticked.
- That a bad file is refused. A file has no checksum, so a change that leaves it well formed, such as another digit, isn't noticed.
- All that the page shows and does, including handing the queue, the watches and the scenarios to the engine, passing a watch's trips on to its row and the alarm, checking again after each change, the wording of each step, finding and verdict, the bookmarks, the diagram's layout, stopping at a watch, keeping the replay's place, asking before a loss, scrolling into view, saving, undo and its keys. The longest session that's tested has 1,000 edits, and its speed was only measured by hand.
- The whole way from an edit to a scenario's verdict, which is compared with the plain interpreter's on random edits of random charts.

## Where the brief is silent

- All of an event's guards are tested before any transition fires. Transitions in parallel regions then fire one after another, in the order they're written. One whose state has been left by an earlier one is preempted. This differs from SCXML, which runs all of their exits first.
- A transition to its own state, or to one inside or round it, leaves only the outer state and enters it again. That goes for a part of a parallel state too, such as Door, whose other parts carry on, unlike in SCXML. One with no target leaves nothing.
- A transition from one part to another, or from or to the parallel state itself, restarts that parallel state. If it's a part of another, that one carries on.
- The parts of a parallel state are entered in the order they're written, and left in the opposite order.
- A state with nothing to remember starts in its first child.
- Watches that aren't only at rest are tested after every small step, so `not in Dry` can trip between an exit and an entry. Play and "Finish an event" stop for them, while the slider and the trace jump past.
- Watching begins at the last step of entering the starting states, their entry actions included, before any signal is taken. Neither a watch nor Search sees what's only true earlier, so `not in Dry` doesn't trip merely because Dry hasn't been entered yet. The replay starts where the power is on, so a trip during the power-on is behind it: click the watch's step, or rewind and play. A trip at the power-on's rest is at that very step, so its alarm shows at once.
- A changed chart sends the replay back to the last finished event. A changed queue only does so if the change is to an event that has begun, and then it goes to just before that event. Any change in another tab sends it to the start.
- An event stays in the queue if an edit takes it out of the chart or makes it a signal. The queue marks it, and the trace shows it being refused.
- If an event still has signals waiting after 1,000 steps, the run is given up, and no later event begins.
- A chart has at most 60 states and 120 transitions, and a queue 60 events. A number stops at ±999,999, and the replay says when one does. In a crowded chart, labels may overlap, and one at those limits can hold the page for a few seconds each time that it's drawn.

## The code

All of it is in site/src. machine/ is the engine and its proofs, language/ reads a chart's text, diagram/ places boxes and routes arrows, replay/ has the narration, the watches and the search, and scenarios/ keeps and judges scenarios. None of those has a var or a view. In machine/, scripts.stet, history.stet, promises.stet and determinism.stet are only for the prover, as are the lemmas in each proofs/ folder. work_file.stet writes and reads a file, and samples.stet has the experiments and works out what a change would lose. The page's state is in bench.stet, player.stet, checker.stet and edits.stet, and views/ draws it.

It uses Stet's look, icons, panes, zoomable, sortable, code_view, undo, dialog, tabs, menus, toasts, uploads, tooltips and shortcuts. It leaves these:

- **data_table:** the trace is a sequence with a cursor, and sorting or filtering it would hide the order that it's there to show. The scenarios stay in the order that they were kept, and each is a few sentences in a narrow panel, with no columns.
- **tree_view:** the diagram already shows how the states nest, along with the arrows.
- **combobox:** a watch is a whole condition, and isn't picked from a list.
- **toasts, for a watch:** a tripped watch belongs to a step, so its notice comes and goes with that step and not with a timer.
- **filters:** guards need `in State`, sums, and names that are checked against the chart.
