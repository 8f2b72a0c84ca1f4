// Keeps a bench in a JSON file.
import file_changes { Snapshot }
import io
import json
import ./bench { Bench, UnevenBatch }
import ./scale { can_show }

// `contents` is what this run last read or wrote, and `saved` is the bench that it stands for.
// `attempt` is what a save that failed was writing.
pub type BenchFile { contents: Snapshot, pub readonly saved: Bench, attempt: List<u8>? = none }

pub data StraySteer {}

pub StraySteer is Shown {
  fn text(self) -> LogLine {
    "a recipe bars a material that isn't under shelf, or holds one that it doesn't list"
  }
}

// A missing file stands for the starter bench, and isn't made until something changes.
pub fn BenchFile.load(path: Path) -> BenchFile {
  claim never uses files except [files.read]
  claim if succeeds {
    result.attempt is none
      and any file_changes.snapshot(_) returned seen { seen.bytes == result.contents.bytes }
  }

  contents = file_changes.snapshot(path)
  saved = if contents.bytes is some(bytes) {
    json.decode_saved<Bench>(bytes)
  } else {
    Bench.starter()
  }

  if saved.has_stray_steer() { fail StraySteer {} }
  if not can_show(saved.step, saved.batch) {
    fail UnevenBatch { batch: saved.batch, step: saved.step }
  }

  BenchFile { contents, saved }
}

pub fn BenchFile.holds(self, current: Bench) -> Bool { @attempt is none and @saved == current }

pub fn encode(current: Bench) -> Text { json.pretty(json.encode(current)) + "\n" }

// Fails with `changed` if anyone else has written to the file, since saving would erase their work.
pub fn BenchFile.save(edit self, path: Path, current: Bench) {
  // It writes this bench, and only over what this run has read or written itself.
  claim before Snapshot.replace_if_unchanged(seen, _, written) {
    written == encode(current).bytes
      and (seen.bytes == old @contents.bytes
        or (old @attempt is not none and seen.bytes == old @attempt))
  }

  claim if succeeds {
    Snapshot.replace_if_unchanged returned _ and identical(@saved, current)
  }

  claim if fails { not @holds(current) }

  // It never adopts anyone else's bytes as its own.
  spec ours = encode(current).bytes
  claim @contents.bytes == old @contents.bytes
    or (@contents.bytes is some(kept) and (kept == ours or @contents.bytes == old @attempt))
  claim if @attempt is some(tried) { tried == ours or @attempt == old @attempt }

  // A save can fail after its file is in place. That file mustn't be taken for someone else's.
  if @attempt is not none and file_changes.snapshot(path).bytes == @attempt {
    @contents = Snapshot { bytes: @attempt }
  }

  bytes = encode(current).into_bytes()
  @attempt = bytes
  @contents.replace_if_unchanged(path, bytes)
  self = BenchFile { contents: Snapshot { bytes }, saved: current }
}
