// Types into the built program, PROGRAM, on a terminal of its own, and checks what it draws.
//
// This covers restarting, and a large file. Whole screens are tested with a ui.Session.
import exec
import io
import json
import net
import settings
import tasks
import extra/tui

// Plays the program's output on `screen`, which is a terminal emulator, until that shows `text`.
fn wait_for(terminal: net.Conn, edit screen: tui.Pane, text: Str) {
  while not screen.frame(0).text().contains(text) {
    output = tasks.limit_waits(10s, () => terminal.next()) catch _ { none }
    _ = screen.push(output else panic("it didn't show {text}, but {screen.frame(0).text()}"))
  }
}

// Runs the program on this file. It types each step's keys, waits for its text, and then quits.
fn play(file: Str, steps: [(Str, Str)]) {
  program = settings.program("PROGRAM") else panic("PROGRAM isn't set")
  options = exec.Start {
    input: :terminal,
    output: :terminal,
    rows: 24,
    columns: 80,
    input_permit: exec.any_input(),
  }

  :started(child) =
    exec.start("{program} {exec.any_argument(file)}", options) else panic("it didn't start")
  terminal = Exec.stream(child, :input) else panic("it has no terminal")
  var screen = tui.Pane.new(80, 24, 0)
  for (keys, text) in steps {
    terminal.add(keys.bytes)
    wait_for(terminal, edit screen, text)
  }

  terminal.add("q".bytes)

  // Read to the end, since it can't end while the terminal's buffer is full.
  while tasks.limit_waits(10s, () => terminal.next()) is not none {}
  if not exec.wait_for_end(child) is :exited(0) { panic("it didn't end cleanly") }
}

// A bench with 1,000 materials and 1,000 recipes, of which the open one has 100 ingredients, all at
// the largest weight.
fn large_bench() -> Text {
  fluxes = ["Li2O", "Na2O", "K2O", "MgO", "CaO", "SrO", "BaO", "ZnO"]
  others = ["Al2O3", "B2O3", "TiO2", "ZrO2", "Fe2O3"]
  shelf = List.filled_by(1000, n => {
    (flux, other) = (5 + n % 37, 1 + n % 23)
    oxides = json.object()
      .put(fluxes[n % 8], flux)
      .put(others[n % 5], other)
      .put("SiO2", 95 - flux - other)
      .finish()
    "\"M{n}\": \{\"analysis\": \{\"oxides\": {oxides}, \"loss\": 5}}"
  })

  recipes = List.filled_by(1000, n => {
    weights =
      List.filled_by(if n == 0 { 100 } else { 8 }, at => "\"M{(n + 7 * at) % 1000}\": 1000000")
    "\"R{n}\": \{\"original\": \{{weights.join(", ")}}}"
  })

  "\{\"open\": \"R0\", \"batch\": 1000000, \"recipes\": \{{recipes.join(", ")}}, \"shelf\": \{{shelf.join(", ")}}}"
}

// Three materials that are out, and 100 in stock that each stand in for one of the first `kinds`.
// With two kinds 2,500 pairs make a close match, and with three none does.
fn crowded_bench(kinds: Int) -> Text {
  mains = ["K2O", "CaO", "Al2O3"]
  shelf = List.filled_by(103, n => {
    kind = if n < 3 { n } else { n % kinds }
    oxides = List.filled_by(3, at => {
      "\"{mains[at]}\": {if at == kind { 40 } else { 0 }}.{100 + n * (37 + 12 * at) % 400}"
    })

    analysis = "\{\"oxides\": \{{oxides.join(", ")}, \"SiO2\": 55}, \"loss\": 4}"
    "\"M{n}\": \{\"analysis\": {analysis}, \"is_out\": {n < kinds}}"
  })

  recipes = `{"Crowded": {"original": {"M0": 30, "M1": 40, "M2": 30}}}`
  "\{\"open\": \"Crowded\", \"batch\": 1000, \"recipes\": {recipes}, \"shelf\": \{{shelf.join(", ")}}}"
}

fn main() {
  // This is README.md's example.
  play("readme.json", [
    ("", "Leach 4321"),
    ("\x1b[B\x1b[Bo", "Close match: every oxide is within its tolerance."),
    ("", "  Material             Old   New  Old g  New g"),
    ("", "  Potash feldspar    40.00 43.86 400.00 438.60"),
    ("", "  Silica             30.00 19.73 300.00 197.30"),
    ("", "✗ Whiting            20.00     - 200.00      -"),
    ("", "  Kaolin             10.00 10.96 100.00 109.60"),
    ("", "  Wollastonite           - 25.45      - 254.50"),
  ])

  play("mine.json", [("", "40.00"), ("+", "41.00"), ("o", "No close match"), ("kSoda\r", "· Soda")])
  play("mine.json", [("", "Nepheline syenite"), ("r\x1b[A\r", "41.00"), ("u", "400.00")])

  // The whiting becomes a sheet for the fired material, with CaO 100 and LOI 44.
  edit_whiting = "m{"\x1b[B".repeat(5)}e{"\t".repeat(4)}\x15100{"\t".repeat(18)}\x1544\r"
  play("fired.json", [
    ("", "Leach 4321"),
    (edit_whiting, "44% would burn away"),
    ("\ry", "supplier's"),
    ("\x1b", "0.735"),
  ])
  play("fired.json", [("", "0.265"), ("", "0.735")])

  // A bar, a hold and the choice of the simplest are all there the next time.
  play("steered.json", [("", "Leach 4321"), ("\x1b[B\x1b[Bx\x1b[Bhfv", "simplest substitute")])
  play("steered.json", [
    ("", "⊘ Whiting"),
    ("", "= Kaolin"),
    ("f", "simplest substitute"),
    ("", "25.59"),
  ])

  play("scale.json", [("", "steps of 0.01 g"), ("b2000\rg1\r", "steps of 1 g")])
  play("scale.json", [("", "steps of 1 g"), ("\x1b[B\x1b[Bo", " 877 ")])

  // Around three holds, the closest match needs all of a tolerance, and still has the usual total.
  play("edge.json", [
    ("", "Leach 4321"),
    ("h\x1b[Bh\x1b[B\x1b[Bhm{"\x1b[B".repeat(6)}\r10\ro", "Close match"),
    ("kEdge\r", "Total 110.00"),
  ])

  for (kinds, outcome) in [(2, "simplest substitute"), (3, "two new materials or fewer")] {
    io.save("crowded.json", crowded_bench(kinds))
    play("crowded.json", [("", "· Crowded"), ("f", "Close match"), ("v", outcome)])
  }

  io.save("large.json", large_bench())
  play("large.json", [("", "· R0"), ("x\x1b[Bhf", "Close match"), ("v", "simplest substitute")])

  io.save("large.json", large_bench())
  play("large.json", [("", "· R0"), ("-", "adjusted"), ("o", "Close match"), ("sy", "Replaced R0")])

  io.save("large.json", large_bench())
  play("large.json", [
    ("", "· R0"),
    ("g5\r", " 10000 "),
    ("b5\r", "to weigh."),
    ("", "rounding the grams puts Li2O"),
    ("o", "Each batch is 5 g"),
    ("g.5\r", "steps of 0.5 g"),
  ])
}
