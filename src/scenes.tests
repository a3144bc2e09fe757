// These run the real main on a simulated machine, under the limits in package.stet.
import extra/tui
import server/scenarios { HostProcess, becomes_true, power_loss, read_file, start_command }
import ./design { Design }
import ./helpers {
  ctrl_c, down, open_cutting, open_fabrics, open_finishing, open_top, sashed, tab, up, with_width,
}
import ./main as program
import ./saved

fn screen(quilt: HostProcess) -> Text {
  var pane = tui.Pane.new(80, 24, 0)
  _ = pane.push(quilt.terminal_output().bytes)
  pane.frame(0).text()
}

fn open_star(expected: Str) -> HostProcess {
  quilt = start_command("star.json", has_terminal: true)
  expect becomes_true(1s, () => screen(quilt).contains(expected))
  quilt
}

fn star_fabric() -> Int? {
  saved.decode(try read_file("star.json")).block.patches[0].fabric
}

test "work is saved as it's done, so it outlives a power cut" with scenarios {
  scenarios.run(program.main, autostart: false, () => {
    open_star("Patch A: Cream").type_text("5")
    scenarios.wait(1s)
    power_loss()

    again = open_star("Patch A: Teal")
    again.type_text("q")
    expect again.wait_for_exit(1s) == 0
  })
}

test "sashing and cornerstones that she brings back by undo are there when she opens it again"
    with scenarios {
  scenarios.run(program.main, autostart: false, () => {
    quilt = open_star("Patch A")
    quilt.type_text(open_finishing + " 5" + down + " 6" + " uq")
    expect quilt.wait_for_exit(5s) == 0 and read_file("star.json") == saved.encode(sashed(6, 8))

    again = open_star("Patch A")
    again.type_text(open_finishing)
    expect becomes_true(1s, () => screen(again).contains("[x] Cornerstones"))
    expect screen(again).contains(`82" × 110"`)
  })
}

test "a width that she brings back by undo is there when she opens it again" with scenarios {
  scenarios.run(program.main, autostart: false, () => {
    quilt = open_star("Patch A")
    quilt.type_text(open_fabrics + down + "w51\rw52\ruq")
    expect quilt.wait_for_exit(5s) == 0
    expect read_file("star.json") == saved.encode(with_width(Design.starter(), 1, 51))

    again = open_star("Patch A")
    again.type_text(open_cutting)
    expect becomes_true(1s, () => screen(again).contains(`Indigo: 3⅛ yd, with 51" usable`))
  })
}

test "of two copies that change one file at once, one is saved and the other says so"
    with scenarios {
  scenarios.run(program.main, autostart: false, () => {
    (first, second) = (open_star("Patch A"), open_star("Patch A"))
    scenarios.wait(each(0s, 2s))
    first.type_text("5q")
    second.type_text("6q")
    outcome = (first.wait_for_exit(5s), second.wait_for_exit(5s), star_fabric())
    expect outcome is (some(0), some(1), some(4)) | (some(1), some(0), some(5))
  })
}

test "--print writes out a saved design, and makes no file of its own" with scenarios {
  scenarios.run(program.main, autostart: false, () => {
    missing = scenarios.run_command("star.json --print")
    expect missing.exit_code == 1 and missing.stderr.contains("there's no design")
    expect read_file("star.json") is none

    expect scenarios.run_command("star.json", input: "5q", has_terminal: true).exit_code == 0
    printed = scenarios.run_command("star.json --print")
    expect printed.exit_code == 0 and printed.stdout.contains("48 half-square triangles for A\n")
  })
}

test "the README's example prints what it shows" with scenarios {
  scenarios.run(program.main, autostart: false, () => {
    keys = "n\rc" + up + "\r]2" + open_top + "bbbbq"
    expect scenarios.run_command("baby.json", input: keys, has_terminal: true).exit_code == 0
    expect scenarios.run_command("baby.json --print").stdout.contains("""
      Cream (fabric 1): 1⅛ yd
        48 half-square triangles for A, C, D, E
          Cut 24 at 6⅞" × 6⅞", from 5 strips 6⅞" wide.
          Cut each in half diagonally.

      Indigo (fabric 2): ⅞ yd
        12 squares for B
          Cut 12 at 9" × 9", from 3 strips 9" wide.
          That's rounded up from 8.99" × 8.99".

      SEWING THE BLOCK
      Make 12 blocks. [3] is what step 3 made.
        1. Sew B to D (8½")
        2. Sew [1] to E (8½")
      """)
  })
}

test "an unknown option or a second file is refused on standard error, and no file is written"
    with scenarios {
  scenarios.run(program.main, autostart: false, () => {
    (arguments, complaint) =
      each(("--nope", "unknown option --nope"), ("star.json moon.json", "too many arguments"))
    refused = scenarios.run_command(arguments)
    expect refused.exit_code == 2 and refused.stderr.contains(complaint) and refused.stdout == ""
    for name in ["quilt.json", "--nope", "star.json", "moon.json"] {
      expect read_file(name) is none
    }
  })
}

test "she's told on quitting if her file was overwritten after her last change" with scenarios {
  scenarios.run(program.main, autostart: false, () => {
    quilt = open_star("Patch A")
    quilt.type_text("5")
    scenarios.wait(1s)
    scenarios.write_file("star.json", "shopping list")
    quilt.type_text("q")
    expect quilt.wait_for_exit(5s) == 1 and read_file("star.json") == "shopping list"
    expect quilt.terminal_output().contains(`"patches":[{"fabric":4,`)
  })
}

const not_saved = "Not saved: something else has changed star.json"

test "she's told within 5 seconds that her file was overwritten, without pressing a key"
    with scenarios {
  scenarios.run(program.main, autostart: false, () => {
    quilt = open_star("Patch A")
    quilt.type_text("5")
    scenarios.wait(1s)
    scenarios.write_file("star.json", read_file("star.json") else panic("it wasn't saved"))
    scenarios.wait(6s)
    expect not quilt.terminal_output().contains("Not saved")

    scenarios.write_file("star.json", "hello")
    scenarios.wait(5s)
    expect screen(quilt).contains(not_saved) and read_file("star.json") == "hello"
  })
}

test "the warning goes once her design is back in the file, even if it's laid out afresh"
    with scenarios {
  scenarios.run(program.main, autostart: false, () => {
    quilt = open_star("Patch A")
    scenarios.wait(1s)
    scenarios.write_file("star.json", "")
    expect becomes_true(5s, () => screen(quilt).contains(not_saved))
    scenarios.write_file("star.json", " {saved.encode(Design.starter())}")
    expect becomes_true(5s, () => not screen(quilt).contains(not_saved))
    quilt.type_text("q")
    expect quilt.wait_for_exit(5s) == 0
  })
}

type Happening = paint_teal | paint_plum | pause | overwrite | empty | remove
type Happenings = List<Happening> where it.size <= 8

test "whatever happens to the file, her design ends up in it or is handed to her" (
  happenings: Happenings,
  is_interrupted: Bool,
) with scenarios {
  scenarios.run(program.main, autostart: false, () => {
    quilt = open_star("Patch A")
    scenarios.wait(1s)
    var hers = Design.starter(), theirs: Str? = none
    for happening in happenings {
      match happening {
        :paint_teal | :paint_plum => {
          fabric = if happening is :paint_teal { 4 } else { 7 }
          quilt.type_text("{fabric + 1}")
          hers.block = hers.block.painted(0, fabric)
        }
        :pause => scenarios.wait(1s)
        :overwrite | :empty => {
          contents = if happening is :empty { "" } else { "shopping list" }
          scenarios.write_file("star.json", contents)
          theirs = contents
        }
        :remove => {
          if read_file("star.json") is not none { scenarios.remove_file("star.json") }
          theirs = none
        }
      }
    }

    quilt.type_text(if is_interrupted { ctrl_c } else { "q" })
    exit_code = quilt.wait_for_exit(5s)
    if theirs is some(contents) {
      expect exit_code == 1 and read_file("star.json") == contents
      expect quilt.terminal_output().contains(saved.encode(hers).trim_end())
    } else {
      expect exit_code == if is_interrupted { 130 } else { 0 }
      expect read_file("star.json") == saved.encode(hers)
    }
  })
}

type Contents = hers | older_design | cut_short | empty | missing
type Rewrites = List<Contents> where it.size <= 4

// She types `first` once, and then `repeated` four times a second. None of it changes her design.
table Pastime         | first: Str         | repeated: Str {
  waiting             | ""                 | ""
  choosing_a_cut      | "c"                | ""
  naming_a_fabric     | open_fabrics + "n" | ""
  turning_pages       | ""                 | tab
  undoing_and_redoing | ""                 | "uU"
}

test "whatever she's doing, the screen says within 5 seconds whether the file has her design" (
  pastime: Pastime,
  rewrites: Rewrites,
) with scenarios {
  set_time_limit(120s)
  scenarios.run(program.main, autostart: false, () => {
    older = saved.encode(Design.starter())
    scenarios.write_file("star.json", older)
    quilt = open_star("Patch A")
    quilt.type_text("5" + pastime.first)
    scenarios.wait(1s)
    hers = read_file("star.json") else panic("it wasn't saved")
    for contents in rewrites {
      written: Str? = match contents {
        :hers => hers
        :older_design => older
        :cut_short => hers.first_bytes(100)
        :empty => ""
        :missing => none
      }

      if written is some(text) {
        scenarios.write_file("star.json", text)
      } else {
        scenarios.remove_file("star.json")
      }

      for _ in 0..20 {
        quilt.type_text(pastime.repeated)
        scenarios.wait(250ms)
      }

      expect read_file("star.json") == (written else hers)
      expect screen(quilt).contains(not_saved) == (read_file("star.json") != hers)
    }
  })
}

test "a file that she only looks at isn't written, even if it's laid out afresh meanwhile"
    with scenarios {
  scenarios.run(program.main, autostart: false, () => {
    plain = saved.encode(Design.starter())
    scenarios.write_file("star.json", " {plain}")
    quilt = open_star("Patch A")
    spaced = each(" {plain}", "\n\n{plain}")
    scenarios.write_file("star.json", spaced)
    quilt.type_text("q")
    expect quilt.wait_for_exit(5s) == 0 and read_file("star.json") == spaced
  })
}
