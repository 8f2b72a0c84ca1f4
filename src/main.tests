// These tests run the real main on a fake terminal and disk. Time is simulated, so waiting takes no
// time.
import sockets { FakeSignals }
import system { FakeDisk, FakeEnv, FakeLog, FakeStdin, FakeStdout }
import unix { FakeTerminal }
import ./bench { Bench }
import ./mix { Weight }
import ./samples { leach }
import ./screens { whiting_as_fired }

with Env = FakeEnv.new(),
  Fs, Disk, FileInfo, FileControl = FakeDisk.new(),
  Log = FakeLog.new(),
  Signals = FakeSignals.new(),
  Stdin = FakeStdin { input: [], stays_open: true },
  Stdout, Console = FakeStdout.new(),
  Terminal = FakeTerminal.new()

fn saved_feldspar() -> Weight {
  BenchFile.load("glaze.json").saved.recipe().current()["Potash feldspar"]
}

test "q quits, and the terminal is put back" {
  // If the q were lost, the program would rightly keep running.
  run_as_written()
  Stdin.after(1s, "q")
  expect main() == 0 and Terminal.mode is :normal
  expect Stdout.out.contains("Potash feldspar") and not Fs.files.has("glaze.json")
}

test "adjustments are there the next time, and so is the original" {
  run_as_written()
  Stdin.after(1s, "++q")
  expect main() == 0
  Stdin.after(1s, "+q")
  expect main() == 0
  expect saved_feldspar() == 43 and BenchFile.load("glaze.json").saved.recipe().original == leach()
}

test "a sheet for the fired material isn't in the file without a yes" {
  run_as_written()
  Stdin.after(1s, "{whiting_as_fired}\r{each("", "\r", "n")}")
  Stdin.after(5s, "\x03")
  expect main() == 130 and not Fs.files.has("glaze.json")
}

test "Ctrl-C isn't a success, but loses nothing" {
  run_as_written()
  Stdin.after(1s, "+\x03")
  expect main() == 130 and saved_feldspar() == 41
}

test "the terminal is put back after SIGTERM, and the work is saved" {
  run_as_written()  // If the signal were lost, the program would rightly keep running.
  Stdin.after(990ms, "+")
  Signals.after(1s, :term)
  _ = main()
  expect Terminal.mode is :normal and Signals.exit_signal == :term and saved_feldspar() == 41
}

test "a bench that can't be saved is printed at the end" {
  run_as_written()
  Fs.free_bytes = 0
  Stdin.after(1s, "+")
  Stdin.after(2s, "q")
  expect main() == 1
  expect Stdout.out.contains("Not saved") and Stdout.out.contains(`"Potash feldspar": 41.00`)
}

test "a damaged file is left alone" {
  run_as_written()
  good = bench_file.encode(Bench.starter())
  damaged = each(
    "shopping list",
    "",
    good.replace(`"Silica": 30.00`, `"Silica": -30.00`),
    good.replace(`"Silica": 30.00`, `"Flint": 30.00`),
    good.replace(`"open": "Leach 4321"`, `"open": "Tenmoku"`),
    good.replace(`"SiO2": 100.000`, `"SiO2": 10.000`),
    good.replace(`"SiO2"`, `"SiO3"`),
    good.replace(`"batch"`, `"color": "blue", "batch"`),
    good.replace(`"recipes": {`, `"recipes": { "Leach 4321": { "original": { "Talc": 1 } },`),
    good.replace(`"Silica": 30.00`, `"Silica": 30.00, "Silica": 5`),
    good.replace(`"Silica": 30.00`, `"Silica": 30.005`),
    good.replace(`"steers": {}`, `"steers": { "Flint": "barred" }`),
    good.replace(`"steers": {}`, `"steers": { "Talc": "held" }`),
    good.replace(`"step": 0.01`, `"step": 0`),
    good.replace(`"step": 0.01`, `"step": 10`),
    good.replace(`"step": 0.01`, `"step": 5`).replace(`"batch": 1000`, `"batch": 1002`),
  )
  Fs.files["glaze.json"] = copy damaged.bytes
  Stdin.after(1s, "+q")
  expect main() == 1 and Fs.files["glaze.json"] == damaged
  expect Log.lines.any(line => line.contains("can't read the bench"))
}

test "a file that can't be opened isn't taken for a missing one" {
  run_as_written()
  Fs.files["glaze.json"] = copy "mine".bytes
  Fs.denied.push("glaze.json")
  Stdin.after(1s, "+q")
  expect main() == 1 and Fs.files["glaze.json"] == "mine"
  expect Log.lines.any(line => line.contains("can't read the bench"))
}

test "it says so if there's no terminal" {
  Terminal.attached = false
  expect main() == 1 and Log.lines.any(line => line.contains("can't use the terminal"))
}
