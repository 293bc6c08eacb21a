// Reads an observation plan from JSON, and has the C module turn it into volumes.
import json
import ./legacy { Legacy, Observation, Span }
import ./plan { Plan, are_volumes_of, has_clear_names, has_printable_names, has_windows_apart }
import ./timeline { Timeline, max_blocks }
import ./volumes

pub type Mistake =
  | unprintable_name(Text)
  | repeated_recorder(Text)
  | unknown_recorder(Text)
  | windows_overlap(at: u32)
  | too_many_blocks

pub Mistake is Shown {
  fn text(self) -> LogLine {
    match self {
      :unprintable_name(name) =>
        "the name {name} is empty, begins or ends with a space, or has a control character"
      :repeated_recorder(name) => "two recorders are named {name}"
      :unknown_recorder(name) => "there's no recorder named {name}"
      :windows_overlap(at) => "two windows overlap at {at} s"
      :too_many_blocks => "the plan's data, or a window, is over {max_blocks} blocks"
    }
  }
}

pub fn parse(source: [u8]) -> (Plan, Timeline) {
  claim if succeeds {
    any json.decode_strict<Plan>(text) returned plan {
      text == source
        and result.0 == plan
        and has_clear_names(plan)
        and has_printable_names(plan)
        and has_windows_apart(plan)
        and are_volumes_of(result.1, plan)
    }
  }

  plan = json.decode_strict<Plan>(source)
  check_printable(plan)
  observations = resolve_names(plan)
  check_apart(plan)
  periods = Legacy.volumes(plan.block_bits, plan.recorders, observations, plan.windows) catch _ {
    fail Mistake.too_many_blocks
  }

  timeline = Timeline { recorders: plan.recorders, periods }
  if not volumes.match_plan(timeline, plan) { panic("the volumes don't match the plan") }
  (plan, timeline)
}

// A command has only the name to say which recorder it means.
fn check_printable(plan: Plan) {
  claim succeeds == has_printable_names(plan)

  for recorder in plan.recorders {
    name = recorder.name
    has_control = name.char_list().any(c => c is '\u{0}'..='\u{1f}' | '\u{7f}'..='\u{9f}')
    if name.is_empty() or name.starts_with(" ") or name.ends_with(" ") or has_control {
      fail Mistake.unprintable_name(name)
    }
  }
}

fn resolve_names(plan: Plan) -> List<Observation> {
  claim succeeds == has_clear_names(plan)

  var positions = Map<Text, Size>()
  for r, recorder in plan.recorders {
    invariant every name: Text {
      positions.has(name) == any earlier in 0..r { plan.recorders[earlier].name == name }
    }

    if positions.has(recorder.name) { fail Mistake.repeated_recorder(recorder.name) }
    positions[recorder.name] = r
  }

  plan.observations.map(named => Observation {
    recorder: positions.get(named.recorder) else fail Mistake.unknown_recorder(named.recorder),
    span: Span { start: named.start, end: named.end, rate: named.rate },
  })
}

// The probe has one transmitter, so two windows at once wouldn't add up.
fn check_apart(plan: Plan) {
  claim succeeds == has_windows_apart(plan)

  in_order = plan.windows_in_order()
  for at in 1..in_order.size {
    if in_order[at].start < in_order[at - 1].end {
      fail Mistake.windows_overlap(in_order[at].start)
    }
  }
}
