// The keyboard's shortcuts.
import widgets/shortcuts { Command }
import ../rules/gesture { Tool }
import ./edits
import ./hand
import ./ride

pub type Order = pick_up(Tool) | undo | redo | let_go | run_or_amend

pub const all: List<Command<Order>> = [
  Command { id: :pick_up(:scratch), label: "Scratch", keys: "s" },
  Command { id: :pick_up(:dust), label: "Dust", keys: "d" },
  Command { id: :pick_up(:move), label: "Move", keys: "m" },
  Command { id: :pick_up(:erase), label: "Erase", keys: "e" },
  Command { id: :undo, label: "Undo", keys: "mod+z" },
  Command { id: :redo, label: "Redo", keys: "mod+shift+z" },
  Command { id: :let_go, label: "Abandon a stroke", keys: "escape" },
  Command { id: :run_or_amend, label: "Run the route, or amend the plan", keys: "r" },
]

pub fn obey(order: Order) {
  // The plan can't be changed once the bus has left.
  if ride.is_under_way {
    if order == :run_or_amend { ride.end() }
    return
  }

  match order {
    :pick_up(tool) => hand.choose(tool)
    :undo => edits.step_back()
    :redo => edits.step_forward()
    :let_go => hand.cancel()
    :run_or_amend => ride.depart()
  }
}
