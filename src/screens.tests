// Runs the interface with no terminal, for the tests of each screen.
import json
import extra/term_ui as ui
import ./app { App }
import ./bench { Bench }
import ./bench_file
import ./benches { stock_only }
import ./material { Material }
import ./mix { Mix, Weight }
import ./oxide { Oxide }
import ./samples { mix_of }
import ./view

pub const up = "\x1b[A"
pub const down = "\x1b[B"
pub const escape = "\x1b"
pub const clear = "\x15"

pub const close = "Close match: every oxide is within its tolerance."

// The keys that fill in a new material's form, from its first field to its last.
pub fn typed_form(name: Str, percents: [(Oxide, Str)], loss: Str) -> Text {
  fields = Oxide.all.map(oxide => percents.first_where(((other, _)) => other == oxide)?.1 else "")
  "{name}\t{fields.join("\t")}\t{loss}"
}

// From the starter recipe, these keys mark the whiting as out.
pub const whiting_out: Text = "{down}{down}o"

// From the starter recipe, these keys edit the whiting to CaO 100 and LOI 44, and stop before
// Enter.
pub const whiting_as_fired: Text =
  "m{down.repeat(5)}e{"\t".repeat(4)}{clear}100{"\t".repeat(18)}{clear}44"

pub type Tester { pub state: App, pub session: ui.Session, pub screen: Text = "" }

pub fn Tester.new(take start: Bench = Bench.starter(), size: (Int, Int) = (80, 24)) -> Tester {
  var tester = Tester { state: App { bench: start }, session: ui.Session.new(size) }
  tester.press("")
  tester
}

pub fn Tester.press(edit self, keys: Str) {
  @session.send_keys(keys, uses_alt: false)
  frame =
    @session.render((edit provider) => with ui.View = edit provider { view.show(edit @state) })
  @screen = frame.text()
}

// Whether these words follow one another on the screen, however they're spaced or wrapped.
pub fn Tester.shows(self, words: Str) -> Bool {
  @screen.replace("│", " │ ").words().list().join(" ").contains(words)
}

// The numbers that follow this heading, in the first row of a panel that begins with it.
pub fn Tester.figures(self, heading: Str) -> List<F64>? {
  for row in @screen.split_text("│") {
    if row.trim_chars(ascii_set(" !")).trim_prefix("✗ ").strip_prefix("{heading} ") is some(rest) {
      return rest.words().filter_map(word => word.to_float())
    }
  }

  none
}

// All that's said between the title and the panels, as one line.
pub fn Tester.said(self) -> Text {
  rows = @screen.lines()
  panels = rows.find_where(row => row.contains("Old recipe and")) else panic("there's a substitute")
  rows[1..panels].map(row => row.trim()).join(" ")
}

// Checks that each is a whole row of the table of weights.
pub fn Tester.expect_rows(self, rows: [Str]) {
  for row in rows { expect @shows("│ {row} │") }
}

// Checks that the substitute has just these materials, each to within 0.05.
pub fn Tester.expect_weights(self, expected: [(Text, Weight)]) {
  expect @proposed().keys().sorted() == mix_of(expected).keys().sorted()
  for (name, weight) in expected { expect (@proposed()[name] - weight).abs() <= 0.05 }
}

pub fn Tester.proposed(self) -> Mix {
  :substitute(:found(found)) = @state.screen else panic("no substitute is shown")
  found.weights
}

// What the next run would start with.
pub fn Tester.restarted(self) -> Tester {
  saved = json.decode_saved<Bench>(bench_file.encode(@state.bench)) catch e { panic("{e}") }
  expect not saved.has_stray_steer()
  Tester.new(saved)
}

// The screen for these weights, on the starter shelf.
pub fn opening(weights: Mix) -> Tester {
  var start = Bench.starter()
  start.replace_original(weights)
  Tester.new(start)
}

pub fn after(keys: Str) -> Tester {
  var tester = Tester.new()
  tester.press(keys)
  tester
}

pub fn substitute_for(start: Bench) -> Tester {
  var tester = Tester.new(start)
  tester.press("f")
  tester
}

// The screen for a recipe of just one material, when the other is all that's in stock.
pub fn swapping(gone: Material, stocked: Material) -> Tester {
  var start = Bench.starter()
  start.add_material("Gone", gone.analysis)
  start.add_material("Stocked", stocked.analysis)
  stock_only(edit start, ["Stocked"])
  start.replace_original(mix_of([("Gone", 100)]))
  substitute_for(start)
}
