// The keyboard's shortcuts.
import widgets/shortcuts { Command }
import ./draft { Kind }
import ./family { Family }
import ./wardrobe { Rank }

pub type Shortcut = cousin(Rank) | kind(Kind) | make_move | hint | undo | redo | help

pub fn commands_for(family: Family) -> List<Command<Shortcut>> {
  var commands = List<Command<Shortcut>>()
  for rank, cousin in family.cousins {
    commands.push(Command {
      id: Shortcut.cousin(rank),
      label: "Choose {cousin.name}",
      keys: "{rank + 1}",
    })
  }

  commands + [
    Command { id: Shortcut.kind(:buy), label: "Buy", keys: "b" },
    Command { id: Shortcut.kind(:patch), label: "Patch", keys: "p" },
    Command { id: Shortcut.kind(:attic), label: "Attic", keys: "a" },
    Command { id: Shortcut.make_move, label: "Let winter come, or skip ahead", keys: "w" },
    Command { id: Shortcut.hint, label: "Hint", keys: "h" },
    Command { id: Shortcut.undo, label: "Undo", keys: "u" },
    Command { id: Shortcut.redo, label: "Redo", keys: "r" },
    Command { id: Shortcut.help, label: "How to play", keys: "?" },
  ]
}
