import ./geometry { box, polygon }
import ./helpers { block_of }

test "seams and letters can be read without color" {
  outlines = [box(0, 0, 1, 2), polygon([(1, 0), (2, 0), (2, 2)]), polygon([(1, 0), (2, 2), (1, 2)])]
  drafted = block_of(2, outlines)
  var frame = Frame.new((17, 9))
  var drawing = draw(drafted, frame, (_, _) => rgb(0xffffff))
  drawing.add_letters(drafted)
  drawing.show(edit frame)
  expect frame.text().lines() == [
    "█▀▀▀▀▀▀▀██▀▀▀▀▀▀█",
    "█       █▀▄     █",
    "█       █ ▀▄ C  █",
    "█       █  ▀▄   █",
    "█   A   █   ▀▄  █",
    "█       █  B ▀▄ █",
    "█       █     ▀▄█",
    "█       █      ▀█",
    "▀▀▀▀▀▀▀▀▀▀▀▀▀▀▀▀▀",
  ]
}
