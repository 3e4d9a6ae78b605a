// Runs the monitors of one rule.

import ./machine { Machine, start }
import ./objects { Object, Resident }
import ./roles { Roles, Side }
import ./trails { Monitor, Step, Trails }
import ./violations { Binding, Call, Violation }

pub type Tracker { pub readonly machine: Machine, roles: Roles, trails: Trails }

pub fn Tracker.new(take machine: Machine) -> Tracker {
  Tracker { machine, roles: Roles(), trails: Trails() }
}

// Handles an event that matches one of the machine's inputs.
pub fn Tracker.observe(
  edit self,
  number: Int,
  input: u32,
  objects: [Resident],
  edit found: List<Violation>,
) {
  step = Step { number, input }
  match @machine.inputs[input].pattern.arguments {
    [:first] => @observe_one(0, objects[0], step, edit found)
    [:first, :anything] => {
      @observe_one(0, objects[0], Step { ..step, ignored: objects[1].object }, edit found)
    }
    [:anything, :first] => {
      @observe_one(0, objects[1], Step { ..step, ignored: objects[0].object }, edit found)
    }
    else => panic("the checker refuses rules about pairs")
  }
}

pub fn Tracker.free(edit self, resident: Resident) { _ = @roles.evict(0, resident) }

fn Tracker.observe_one(
  edit self,
  side: Side,
  resident: Resident,
  step: Step,
  edit found: List<Violation>,
) {
  known = @roles.find(side, resident)
  if known is none and not @machine.reacts(start, step.input) { return }

  id = known else @roles.add(side, resident)
  move = @machine.move(@roles.at(id).monitor.state, step.input)
  if move.is_violation {
    found.push(@violation([resident.object, none], @roles.at(id).monitor, step))
  }

  @trails.advance(edit @roles.at(id).monitor, move.to, step)
}

// Describes a monitor that's about to take an offending step.
fn Tracker.violation(self, bound: [Object?; 2], monitor: Monitor, last: Step) -> Violation {
  var objects = List<Binding>()
  for side, parameter in @machine.parameters {
    if bound[side] is some(object) { objects.push(Binding { parameter, object }) }
  }

  var events = @trails.steps(monitor).map(step => @call(bound, step))
  events.push(@call(bound, last))
  Violation { rule: @machine.name, objects, events }
}

fn Tracker.call(self, bound: [Object?; 2], step: Step) -> Call {
  pattern = @machine.inputs[step.input].pattern
  objects = pattern.arguments.map(argument => {
    object = match argument {
      :first => bound[0]
      :second => bound[1]
      :anything => step.ignored
    }

    object else panic("a monitor only gets events about its own objects")
  })

  Call { number: step.number, event: pattern.event, objects }
}
