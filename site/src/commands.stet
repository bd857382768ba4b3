// The keyboard's shortcuts.
import widgets/shortcuts { Command, Keys }
import ./edits { Direction }
import ./player

pub type Order = play | forward | back | finish_event | rewind_event | retrace(Direction)

pub const all: List<Command<Order>> = [
  Command { id: :play, label: "Play or stop", keys: "p" },
  Command { id: :forward, label: "Take a small step", keys: "right" },
  Command { id: :back, label: "Take one back", keys: "left" },
  Command { id: :finish_event, label: "Finish an event", keys: "shift+right" },
  Command { id: :rewind_event, label: "Rewind an event", keys: "shift+left" },
  Command { id: :retrace(:undo), label: "Undo an edit", keys: "mod+z" },
  Command { id: :retrace(:redo), label: "Redo it", keys: "mod+shift+z" },
]

// Help doesn't list this one, which works only in the editor.
const editor_redo: Command<Order> = Command { id: :retrace(:redo), label: "Redo it", keys: "mod+y" }
const in_editor: List<Command<Order>> = all + [editor_redo]

// The editor takes the keys that undo and redo, and types the rest.
pub fn direction_in_editor(keys: Keys) -> Direction? {
  command = try in_editor.first_where(command => command.keys == keys)
  if command.id is :retrace(direction) { direction } else { none }
}

pub fn obey(order: Order) {
  match order {
    :play => player.play_or_stop()
    :forward => player.go_to(player.at + 1)
    :back => player.go_to(player.at - 1)
    :finish_event => player.finish_event()
    :rewind_event => player.rewind_event()
    :retrace(direction) => edits.retrace(direction)
  }
}
