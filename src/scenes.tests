// These run the real main on a simulated machine, under the limits in package.stet.
import extra/tui
import server/scenarios { HostProcess, becomes_true, power_loss, read_file, start_command }
import ./main as program
import ./saved

fn screen(quilt: HostProcess) -> Text {
  var pane = tui.Pane.new(80, 24, 0)
  _ = pane.push(quilt.terminal_output().bytes)
  pane.frame(0).text()
}

fn open_star(expected: Str) -> HostProcess {
  quilt = start_command("star.json", has_terminal: true)
  expect becomes_true(1s, () => screen(quilt).contains(expected))
  quilt
}

fn star_fabric() -> Int? {
  saved.decode(try read_file("star.json")).block.patches[0].fabric
}

test "work is saved as it's done, so it outlives a power cut" with scenarios {
  scenarios.run(program.main, autostart: false, () => {
    open_star("Patch A: Cream").type_text("5")
    scenarios.wait(1s)
    power_loss()

    again = open_star("Patch A: Teal")
    again.type_text("q")
    expect again.wait_for_exit(1s) == 0
  })
}

test "of two copies that change one file at once, one is saved and the other says so"
    with scenarios {
  scenarios.run(program.main, autostart: false, () => {
    (first, second) = (open_star("Patch A"), open_star("Patch A"))
    scenarios.wait(each(0s, 2s))
    first.type_text("5q")
    second.type_text("6q")
    outcome = (first.wait_for_exit(5s), second.wait_for_exit(5s), star_fabric())
    expect outcome is (some(0), some(1), some(4)) | (some(1), some(0), some(5))
  })
}

test "--print writes out a saved design, and makes no file of its own" with scenarios {
  scenarios.run(program.main, autostart: false, () => {
    missing = scenarios.run_command("star.json --print")
    expect missing.exit_code == 1 and missing.stderr.contains("there's no design")
    expect read_file("star.json") is none

    expect scenarios.run_command("star.json", input: "5q", has_terminal: true).exit_code == 0
    printed = scenarios.run_command("star.json --print")
    expect printed.exit_code == 0 and printed.stdout.contains("48 half-square triangles for A\n")
  })
}

test "she's told on quitting if her file was overwritten after her last change" with scenarios {
  scenarios.run(program.main, autostart: false, () => {
    quilt = open_star("Patch A")
    quilt.type_text("5")
    scenarios.wait(1s)
    scenarios.write_file("star.json", "shopping list")
    quilt.type_text("q")
    expect quilt.wait_for_exit(5s) == 1 and read_file("star.json") == "shopping list"
    expect quilt.terminal_output().contains(`"patches":[{"fabric":4,`)
  })
}
