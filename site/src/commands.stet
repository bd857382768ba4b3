// The keyboard's shortcuts.
import widgets/shortcuts { Command }
import ./edits
import ./player

pub type Order = play | forward | back | finish_event | rewind_event | undo | redo

pub const all: List<Command<Order>> = [
  Command { id: :play, label: "Play or stop", keys: "p" },
  Command { id: :forward, label: "Take a small step", keys: "right" },
  Command { id: :back, label: "Take one back", keys: "left" },
  Command { id: :finish_event, label: "Finish an event", keys: "shift+right" },
  Command { id: :rewind_event, label: "Rewind an event", keys: "shift+left" },
  Command { id: :undo, label: "Undo an edit", keys: "mod+z" },
  Command { id: :redo, label: "Redo it", keys: "mod+shift+z" },
]

pub fn obey(order: Order) {
  match order {
    :play => player.play_or_stop()
    :forward => player.go_to(player.at + 1)
    :back => player.go_to(player.at - 1)
    :finish_event => player.finish_event()
    :rewind_event => player.rewind_event()
    :undo => edits.undo()
    :redo => edits.redo()
  }
}
