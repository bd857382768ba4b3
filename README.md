# Stepping a Washer's Statechart

What happens if someone pauses during a drain? This page feeds button presses and sensor events through a washing machine's nested, parallel states, one small step at a time. It shows every guard that's tested and every exit, action and entry, in a diagram, in a trace and on a drawing of the washer.

It's written in Stet, whose pages are experimental, and has only been tried in Chromium. It has no server.

    stet run --watch    # serves it at http://127.0.0.1:8080, and needs Node 22.15 or later
    stet prove          # proves the claims
    stet test           # runs the tests, some of which need Chromium
    stet release        # writes the site to site/dist

## Using it

- **Press Play.** The first chart has a flaw, and a watch stops the replay at the action that unlocks a full drum. Rewind from there, or play on and flood the floor. Four more experiments follow.
- **Step** with the arrow keys, the slider or a click in the trace.
- **Queue events** with the buttons under the diagram, and drag them into another order.
- **Edit the chart** as text. The diagram lays itself out, and a click on a name or an arrow goes to its line. Help lists the syntax, and [washer.chart](site/src/washer.chart) is an example.
- **Add a watch,** such as `in Open and speed > 0`. Its **Search** button tries every order of events. It gives the shortest that trips the watch, says that none can, or says how far it got.

Your work is saved in the browser, and edits can be undone until you leave the page.

## The rules it keeps

These are proved for every chart and every queue. The machine only changes by having a step recorded, and [traces.stet](site/src/machine/traces.stet) says which steps may be.

- **After each event, every active region has exactly one active child,** and an active parallel state has all of its children. Even in the middle of a transition, no region has two, and no state is active without its parent.
- **An inner state's enabled transition wins over its parent's.** A transition is chosen exactly when it's enabled, and none is enabled further in or earlier in the same state. Only a chosen one fires, and it ends with its target active.
- **Exits run from the inside out, and entries from the outside in.** A state is only left once nothing in it is active, and only entered while its parent is. Neither happens without a step in the trace.
- **One event finishes before the next begins,** and it doesn't finish while a signal is waiting.
- **A watch trips at exactly the steps where its condition turns true,** from the step where watching begins.

The proofs are about runs that return. They don't rule out a panic, and they take the meaning of a condition as given.

The rest is only tested:

- That every chosen transition fires unless it's preempted, which states it leaves, and which children it enters, including remembered ones. These are compared with a separate, plain interpreter on random charts.
- That each event in the queue is delivered, that actions run in their places and do what they say, and that each guard's test is in the trace.
- Reading a chart's text, working out a condition, the search, and the diagram's layout.
- All that the page shows and does, including stopping at a watch, saving and undo.

## Where the brief is silent

- All of an event's guards are tested before any transition fires. Transitions in parallel regions then fire one after another, in the order they're written. One whose state has been left by an earlier one is preempted. This differs from SCXML, which runs all of their exits first.
- A transition to its own state, or to one inside or round it, leaves the outer state and enters it again. One with no target leaves nothing.
- A state with nothing to remember starts in its first child.
- Watches are tested after every small step, once the power is on. So `not in Dry` can trip between an exit and an entry. Play and "Finish an event" stop for them, while the slider and the trace jump past.
- A changed chart sends the replay back to the last finished event. A changed queue only does so if the change is to an event that has begun, and then it goes to just before that event.
- If an event still has signals waiting after 1,000 steps, the run is given up, and no later event begins.
- A chart has at most 60 states and 120 transitions, and a queue 60 events. A number stops at ±999,999, and the replay says when one does. In a crowded chart, labels may overlap.

## The code

All of it is in site/src. machine/ is the engine and its proofs, language/ reads a chart's text, diagram/ places boxes and routes arrows, and replay/ has the narration, the watches and the search. None of those has a var or a view. The page's state is in bench.stet, player.stet and edits.stet, and views/ draws it.

It uses Stet's look, icons, panes, zoomable, sortable, code_view, undo, dialog, tabs, menus, tooltips and shortcuts. It leaves these:

- **data_table:** the trace is a sequence with a cursor, and sorting or filtering it would hide the order that it's there to show.
- **tree_view:** the diagram already shows how the states nest, along with the arrows.
- **combobox:** a watch is a whole condition, and isn't picked from a list.
- **toasts:** a tripped watch belongs to a step, so its notice comes and goes with that step and not with a timer.
- **filters:** guards need `in State`, sums, and names that are checked against the chart.
