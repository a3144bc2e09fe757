import system { FakeDisk, FakeLog }

with Fs, Disk, FileInfo, FileControl = FakeDisk.new(), Log = FakeLog.new()

// Designs are told apart by their size.
fn sized(block_size: design.BlockSize) -> Frozen<Design> {
  Frozen.of(Design { ..Design.starter(), block_size })
}

fn size_on_disk() -> Int? { DesignFile.open("q.json").kept?.block_size }

test "what something else puts in the file's place isn't overwritten" {
  var file = DesignFile.open("q.json")
  if each(false, true) { file.save("q.json", sized(80)) }
  theirs = each("shopping list", "", saved.encode(sized(99).value))
  io.save("q.json", theirs)
  for _ in 0..2 { expect file.save("q.json", sized(88)) fails FileError { .. } }
  expect io.read_text("q.json") == theirs and not file.holds(sized(88))
}

test "a file that can't be read isn't taken to be missing" {
  io.save("q.json", saved.encode(sized(80).value))
  Fs.denied.push("q.json")
  expect DesignFile.open("q.json") fails FileError { .. }
}

test "whenever the disk fails, a design that's said to be saved outlives a power cut" {
  var file = DesignFile.open("q.json")
  file.save("q.json", sized(80))
  Fs.failing_changes.push(each(0..12))
  _ = file.save("q.json", sized(88)) catch _ {}
  expect held_sizes(file).all(size => size_on_disk() == size)

  Disk.restart(each(0..4))
  expect size_on_disk() is some(80) | some(88)
  expect held_sizes(file).all(size => size_on_disk() == size)
}

fn held_sizes(file: DesignFile) -> List<Int> { [80, 88].filter(size => file.holds(sized(size))) }

test "a failed save isn't mistaken for someone else's change, even if it landed" {
  var file = DesignFile.open("q.json")
  file.save("q.json", sized(80))
  Fs.failing_changes.push(each(0..12))
  _ = file.save("q.json", sized(88)) catch _ {}

  Fs.failing_changes.clear()
  file.save("q.json", sized(96))
  expect file.holds(sized(96)) and size_on_disk() == 96
}

test "another copy's design isn't overwritten just because this one once tried to save the same" {
  var file = DesignFile.open("q.json"), other = DesignFile.open("q.json")
  other.save("q.json", sized(80))
  expect file.save("q.json", sized(88)) fails FileError { .. }
  other.save("q.json", sized(88))
  expect file.save("q.json", sized(96)) fails FileError { .. }
  expect size_on_disk() == 88
}

// With few designs, two copies often try the same one.
type FewSizes = Int where 80 <= it <= 82
data Attempt { is_second_copy: Bool, size: FewSizes, is_denied: Bool }

test "a copy only ever replaces the design that it last saved" (attempts: List<Attempt>) {
  var copies = [DesignFile.open("q.json"), DesignFile.open("q.json")]
  var last_saved: List<Int?> = [none, none]
  for attempt in attempts {
    (who, before) = (if attempt.is_second_copy { 1 } else { 0 }, size_on_disk())
    is_harmless = before is none or before == last_saved[who] or before == attempt.size
    if attempt.is_denied { Fs.denied.push("q.json") }
    if is_harmless and not attempt.is_denied {
      copies[who].save("q.json", sized(attempt.size))
      last_saved[who] = attempt.size
      expect size_on_disk() == attempt.size
    } else {
      expect copies[who].save("q.json", sized(attempt.size)) fails FileError { .. }
      Fs.denied.clear()
      expect size_on_disk() == before
    }
  }
}
