// Everything that's worked out from a design.
import ./assembly { Assembly }
import ./backing { Backing }
import ./cutting { FabricCuts }
import ./design { Design }
import ./geometry { Edge, Point }
import ./sewing
import ./sizing { Misfit }
import ./steps { Step }
import ./stuck

pub data Pattern {
  block_work: Assembly,
  top_work: Assembly,
  inset_seams: List<Edge>,
  inset_corners: Set<Point>,
  steps: List<Step>,
  cutting_list: List<FabricCuts>,
  backing: Backing?,
  misfit: Misfit?,
}

// Whether the cutting list, the word on its size and the sewing order are right for this design.
pub spec fn Pattern.is_for(self, planned: Design) -> Bool {
  cutting.is_list_for(@cutting_list, planned)
    and (@backing is not none) == planned.finishing.has_backing
    and (if @backing is some(back) { back.is_for(planned.width(), planned.length()) })
    and sizing.is_right_about(@misfit, planned.block, planned.block_size)
    and @block_work.starts_from(planned.block.patches.map(patch => patch.outline))
    and @block_work.is_finished()
    and sewing.makes_the_top(@top_work, planned)
}

pub fn Pattern.of(planned: Design) -> Pattern {
  claim result.is_for(planned)

  Pattern.around(sewing.plan_block(planned.block), planned)
}

// An intricate block is too slow to plan for each press of a held key, so its plan is used again.
pub fn Pattern.after_change(self, earlier: Design, planned: Design) -> Pattern {
  proved require @is_for(earlier)
  claim result.is_for(planned)

  if planned.block == earlier.block {
    Pattern.around(copy @block_work, planned)
  } else {
    Pattern.of(planned)
  }
}

fn Pattern.around(take block_work: Assembly, planned: Design) -> Pattern {
  proved require block_work.starts_from(planned.block.patches.map(patch => patch.outline))
  proved require block_work.is_finished()
  claim result.is_for(planned)

  top_work = sewing.plan_top(planned)
  Pattern {
    inset_seams: stuck.inset_seams(block_work),
    inset_corners: stuck.inset_corners(block_work),
    steps: steps.for_block(planned, block_work) + steps.for_top(planned, top_work),
    cutting_list: cutting.list_for(planned),
    backing: if planned.finishing.has_backing {
      Backing.behind(planned.width(), planned.length())
    } else {
      none
    },
    misfit: Misfit.of(planned.block, planned.block_size),
    block_work,
    top_work,
  }
}

pub fn Pattern.needs_inset(self) -> Bool { not @inset_seams.is_empty() }

pub fn Pattern.verdict(self) -> Str {
  if @needs_inset() { "Needs inset seams, at each ! mark" } else { "Straight seams all the way" }
}

// What she has to know before she cuts any fabric.
pub fn Pattern.cautions(self, planned: Design) -> List<Text> {
  var lines = List<Text>()
  if @misfit is some(misfit) { lines.push(misfit.warning()) }
  lines.append(@cutting_list.filter_map(entry => entry.narrow_warning(planned)))
  if cutting.needs_trimming(@cutting_list) { lines.push(cutting.trim_note) }
  lines
}
