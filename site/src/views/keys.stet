// The keys for working through the queue.
import router
import widgets/shortcuts { Command }
import ../desk
import ../rules/case { Case }
import ../rules/piles { Pile }
import ./labels
import ./steps

type Step = fight | accept | next | previous

const commands: List<Command<Step>> = [
  Command { id: :fight, label: "Fight", keys: "f" },
  Command { id: :accept, label: "Accept", keys: "a" },
  Command { id: :next, label: "Next", keys: "j" },
  Command { id: :previous, label: "Previous", keys: "k" },
]

var listener = shortcuts.Listener()

pub fn hear(key: KeyEvent, pile: Pile, chosen: Str) {
  step = @listener.press(key, commands) else return
  listed = piles.list(desk.cases, pile)
  case = steps.shown(listed, chosen) else return

  // Until a case is chosen, a narrow window has only the list (queue.css).
  if chosen.is_empty() and Window.matches_media("(max-width: 56rem)") {
    go_to(case)
    return
  }

  match step {
    :fight => if case.stage is :open { steps.decide(case, :fight) }
    :accept => if case.stage is :open { steps.decide(case, :accept) }
    :next => go_to(steps.neighbor(listed, case.dispute.id, 1))
    :previous => go_to(steps.neighbor(listed, case.dispute.id, -1))
  }
}

fn go_to(found: Case?) {
  case = found else return
  router.replace(labels.link_to(case))
  Window.reveal_row("cases", case.dispute.id)
}

pub view KeyHints() {
  <p class="hint row wide-only">
    for command in commands key command.id {
      <span><shortcuts.KeyCaps keys={command.keys}/>" {command.label}"</span>
    }
  </p>
}
