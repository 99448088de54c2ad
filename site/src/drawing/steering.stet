// What moving a grip does to the diagram, once the pointer or a key has said where it's heading.
import ../rules/diagram { Diagram, Fault }
import ../rules/editing { Setting, Slide, Wish, is_blocked, slide, value_of }
import ../rules/reasons { Proposal }
import ./grips { Grip, sideways, upright }

// The values that a grip's two numbers are heading for. One that's none is left alone.
pub data Aim { across: Wish? = none, up: Wish? = none }

pub fn steer(diagram: Diagram, grip: Grip, aim: Aim) -> Slide {
  require grip.is_on(diagram.shape)

  claim never panics
  claim obeys(diagram, grip, aim, result)

  first = slide_if(diagram, sideways(grip), aim.across)
  second = slide_if(first.diagram, upright(grip), aim.up)

  // Only a eutectic or the peak has two numbers, and moving it up or down doesn't free it sideways.
  prove if first.stopped_by is some(fault) {
    is_held(second.diagram, sideways(grip), aim.across, fault)
  } by {
    if sideways(grip) is some(across)
        and upright(grip) is some(up)
        and first.stopped_by is some(reason) {
      reasons.heat_frees_no_composition(first.diagram, second.diagram, across, up, reason)
    }
  }

  prove goes_as_far_as_it_can(diagram, sideways(grip), aim.across, second.diagram)
  prove goes_as_far_as_it_can(diagram, upright(grip), aim.up, second.diagram)
  prove leaves_the_rest(diagram, grip, second.diagram)
  Slide {
    diagram: second.diagram,
    stopped_by: if second.stopped_by is none { first.stopped_by } else { second.stopped_by },
  }
}

fn slide_if(diagram: Diagram, setting: Setting?, wish: Wish?) -> Slide {
  require setting.map(it => it.is_on(diagram.shape)) else true

  claim if result.stopped_by is some(fault) { is_held(result.diagram, setting, wish, fault) }

  if setting is some(moving) and wish is some(value) { return slide(diagram, moving, value) }
  Slide { diagram, stopped_by: none }
}

// All that's promised of a drag or an arrow key.
pub spec fn obeys(before: Diagram, grip: Grip, aim: Aim, after: Slide) -> Bool {
  (across, up) = (sideways(grip), upright(grip))
  goes_as_far_as_it_can(before, across, aim.across, after.diagram)
    and goes_as_far_as_it_can(before, up, aim.up, after.diagram)
    and leaves_the_rest(before, grip, after.diagram)
    and match after.stopped_by {
      none =>
        not is_short(after.diagram, across, aim.across) and not is_short(after.diagram, up, aim.up)
      some(fault) => is_held(after.diagram, across, aim.across, fault)
        or is_held(after.diagram, up, aim.up, fault)
    }
}

// Each number gets to its own wish or is held back on the way, whatever becomes of the other.
spec fn goes_as_far_as_it_can(
  before: Diagram,
  setting: Setting?,
  wish: Wish?,
  after: Diagram,
) -> Bool {
  moving = setting else return true
  (start, end) = (value_of(before.shape, moving), value_of(after.shape, moving))
  value = wish else start
  min(start, value) <= end <= max(start, value)
    and (end == value or any fault: Fault { is_held(after, setting, wish, fault) })
}

// No other number changes, but for the foot of a solvus that its limit pushes.
spec fn leaves_the_rest(before: Diagram, grip: Grip, after: Diagram) -> Bool {
  if after.shape.has_compound() != before.shape.has_compound() { return false }
  every other: Setting {
    if other.is_on(before.shape) {
      expected = match sideways(grip) {
        some(setting) =>
          Proposal { diagram: before, setting, value: value_of(after.shape, setting) }.number(other)
        none => value_of(before.shape, other)
      }

      other == upright(grip) or value_of(after.shape, other) == expected
    }
  }
}

spec fn is_short(diagram: Diagram, setting: Setting?, wish: Wish?) -> Bool {
  setting is some(moving) and wish is some(value) and value_of(diagram.shape, moving) != value
}

// The reason is true of the diagram that's now on show, if the number took another step.
spec fn is_held(diagram: Diagram, setting: Setting?, wish: Wish?, fault: Fault) -> Bool {
  setting is some(moving)
    and wish is some(value)
    and is_blocked(diagram, moving, value_of(diagram.shape, moving), value, fault)
}
