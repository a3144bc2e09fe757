// The file that a design is kept in.
import io
import ./design { Design }
import ./saved

// How long to wait for another copy of the program that's saving the same file.
const patience = 1s

pub data FileError { message: LogLine }

// `kept` is the design that the file is known to hold. `ours` is what the file may hold if nobody
// else has changed it. There can be several of those, since a save that failed may have landed.
pub type DesignFile { pub readonly kept: Frozen<Design>?, ours: List<Frozen<List<u8>>> }

// A missing file isn't an error, and has no design yet.
pub fn DesignFile.open(path: Path) -> DesignFile {
  bytes = io.read(path) catch e {
    if e.reason is :missing { return DesignFile { kept: none, ours: [] } }
    fail FileError { message: "{e}" }
  }

  found = saved.decode(bytes) catch e {
    fail FileError { message: "{path.display()} isn't a quilt design: {e.reason}" }
  }

  DesignFile { kept: Frozen.of(found), ours: [Frozen.of(bytes)] }
}

pub fn DesignFile.holds(self, current: Frozen<Design>) -> Bool { @kept == current }

// Looks again, since something else may have changed or removed the file. One that can't be read
// isn't known to hold anything.
pub fn DesignFile.recheck(edit self, path: Path) {
  // What a failed save wrote may be readable, and still not outlive a power cut.
  claim @kept is none or @kept == old @kept

  kept = @kept else return

  // Reading a named pipe would wait for a writer, and freeze the screen.
  is_kept = (io.stat(path)?.kind == :file and @recognizes(io.read(path), kept.value)) catch _ {
    false
  }

  if not is_kept { @kept = none }
}

// Whether these contents are our own, or else are just this design, however it's laid out.
fn DesignFile.recognizes(self, found: [u8], current: Design) -> Bool {
  if @ours.any(own => own.value == found) { return true }
  (saved.decode(found) == current) catch _ { false }
}

pub fn DesignFile.save(edit self, path: Path, current: Frozen<Design>) {
  // A design counts as saved exactly if its write succeeded.
  claim @holds(current) == succeeds
  claim if succeeds { io.update returned _ }

  bytes = Frozen.of(saved.encode(current.value).into_bytes())
  @kept = none
  io.update(path, wait: patience, had => {
    if had is some(found) and not @recognizes(found, current.value) {
      fail FileError { message: "something else has changed {path.display()}" }
    }

    // Only a save that gets this far can land.
    @ours.push_unique(bytes)
    copy bytes.value
  }) catch io.Error(e) {
    fail FileError { message: "{e}" }
  }

  (@kept, @ours) = (current, [bytes])
}
