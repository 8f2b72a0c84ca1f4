import sim
import system { FakeDisk }
import tasks
import ./mix { Weight }
import ./screens { Tester, clear, down, escape }

with Fs, Disk, FileInfo, FileControl = FakeDisk.new()

fn with_silica(weight: Weight) -> Bench {
  var changed = Bench.starter()
  changed.set_weight("Silica", weight)
  changed
}

fn on_disk() -> Bench { BenchFile.load("glaze.json").saved }

test "of two runs that save at once, one is refused and the other's work is kept" {
  files = [BenchFile.load("glaze.json"), BenchFile.load("glaze.json")]
  benches = [with_silica(1), with_silica(2)]
  saved = tasks.map([0, 1], run => {
    var file = copy files[run]
    file.save("glaze.json", benches[run]) catch io.Error { reason: :changed, .. } { return false }
    true
  })

  expect saved[0] != saved[1] and on_disk() == benches[if saved[0] { 0 } else { 1 }]
}

test "a failing disk leaves the old bench or the new one" {
  var file = BenchFile.load("glaze.json")
  file.save("glaze.json", with_silica(1))
  simulate(() => file.save("glaze.json", with_silica(2)) catch _ {})
  Disk.restart(Sim.below(9))
  expect on_disk() == with_silica(2)
    or (on_disk() == with_silica(1) and not file.holds(with_silica(2)))
}

test "saving works again once the disk does" {
  var file = BenchFile.load("glaze.json")
  simulate(
    () => for weight in 1..=2 {
      file.save("glaze.json", with_silica(Weight.units(weight))) catch _ {}
    }
  )

  file.save("glaze.json", with_silica(3))
  expect on_disk() == with_silica(3)
}

test "a file that someone has edited, emptied or removed is never saved over, however often it's tried" {
  var file = BenchFile.load("glaze.json")
  file.save("glaze.json", with_silica(1))
  theirs: Text? = each(some(encode(with_silica(9))), some(Text()), none)
  if theirs is some(text) { io.save("glaze.json", text) } else { io.remove("glaze.json") }

  for weight in [2, 2, 3] {
    expect file.save("glaze.json", with_silica(Weight.units(weight))) fails io.Error {
      reason: :changed,
      ..,
    }

    expect Fs.files.get("glaze.json")?.utf8_lossy() == theirs
  }
}

test "a power cut in the middle of a save leaves the old bench or the new one" {
  var file = BenchFile.load("glaze.json")
  file.save("glaze.json", with_silica(1))
  Disk.garbles_torn_writes = true
  Disk.power_loss_after = each(0..12)
  file.save("glaze.json", with_silica(2)) catch _ {}
  Disk.restart(each(0..9))
  expect on_disk() == with_silica(2)
    or (on_disk() == with_silica(1) and not file.holds(with_silica(2)))
}

// The starter bench, as it was saved when its nepheline syenite was pure nepheline.
const older_bench: [u8] = embed "golden/older_bench.json"

test "an older file keeps its analyses, until README.md's figures are typed in" {
  var tester = Tester.new(json.decode_saved<Bench>(older_bench))
  expect tester.state.bench.aim is :closest and tester.state.steers().is_empty()
  expect tester.state.bench.step == 0.01
  tester.press("o")
  expect tester.shows("Nepheline syenite - 21.37") and tester.shows("Silica 30.00 48.10")

  tester.press("{escape}m{down}{down}e\t{clear}10.51\t{clear}5.32")
  tester.press("{"\t".repeat(7)}{clear}23.05\t\t{clear}61.12\r{escape}f")
  expect tester.shows("Nepheline syenite - 32.35")
}
