// Makes blocks for generated tests, by the cuts and joins that a quilter could make.
import ./block { Block, FabricId }
import ./drafting
import ./samples { Sample }

pub data Move { is_join: Bool, patch: u16, choice: u8, place: u8, fabric: FabricId }

pub type Moves = List<Move> where it.size <= 40

pub fn drafted_by(start: Sample, moves: [Move]) -> Block { edited_by(start.drafted(), moves) }

pub fn edited_by(take start: Block, moves: [Move]) -> Block {
  var drafted = start
  for move in moves {
    index = Int(move.patch) % drafted.patches.size
    drafted = drafted.painted(index, move.fabric)
    choices = if move.is_join {
      drafting.joins(drafted, index)
    } else {
      drafting.cuts(drafted, index)
    }

    if choices.is_empty() { continue }

    edits = choices[Int(move.choice) % choices.size].edits
    chosen = edits[Int(move.place) % edits.size]
    drafted = drafted.replaced(chosen.removed, chosen.added) catch flaw { panic("{flaw.message}") }
  }

  drafted
}
