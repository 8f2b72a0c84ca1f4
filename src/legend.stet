// The keys that each screen lists at its foot. The library's `key_help` breaks a line in the middle
// of an entry, and changes height under a dialog, which makes the whole form jump.
import extra/term_ui as ui
import extra/tui { Run, Style }
import ./app { Screen }
import ./steering { Aim }

fn entries(screen: Screen, aim: Aim) -> List<(Str, Str)> {
  match screen {
    :recipe => [
      ("+ -", "by 1"),
      ("] [", "by 0.1"),
      ("Enter", "type"),
      ("a", "add"),
      ("d", "drop"),
      ("o", "out/in"),
      ("f", "substitute"),
      ("b", "batch"),
      ("g", "step"),
      ("h", "hold"),
      ("x", "bar"),
      ("u", "revert"),
      ("s", "save"),
      ("k", "keep"),
      ("m", "materials"),
      ("r", "recipes"),
    ]
    :substitute(_) => [
      ("k", "keep"),
      ("s", "save"),
      ("o", "out/in"),
      ("h", "hold"),
      ("x", "bar"),
      ("v", aim.other().name),
      ("b", "batch"),
      ("g", "step"),
      ("Esc", "back"),
    ]
    :shelf => [
      ("Enter", "add to recipe"),
      ("o", "out/in"),
      ("x", "bar"),
      ("e", "edit"),
      ("n", "new"),
      ("d", "delete"),
      ("Esc", "back"),
    ]
    :recipes => [("Enter", "open"), ("n", "new"), ("d", "delete"), ("Esc", "back")]
  }
}

pub fn show(screen: Screen, aim: Aim) {
  var runs = List<Run>()
  for (key, action) in entries(screen, aim) + [("q", "quit")] {
    runs.push(Run { text: unbroken(key), style: Style { color: :cyan, bold: true } })
    runs.push(Run { text: unbroken(" {action}") + "  " })
  }

  ui.styled_text(runs)
}

fn unbroken(words: Str) -> Text { words.replace(" ", "\u{a0}") }
