import ./legacy { BlockBits }
import ./plain_volumes { plain_periods }
import ./plan { NamedObservation }
import ./sample_plans { SamplePlan }
import ./timeline { Period, Recorder }
import ./written_plans { to_json }

const example = """
  \{
    "block_bits": 8,
    "recorders": [\{"name": "camera", "capacity": 50, "stored": 7}, \{"name": "radar", "capacity": 20}],
    "observations": [\{"recorder": "radar", "start": 0, "end": 10, "rate": 16}],
    "windows": [\{"start": 20, "end": 25, "rate": 8}, \{"start": 10, "end": 20, "rate": 24}]
  }
  """

test "a plan becomes volumes, with its windows in order" {
  expect parse(example).1 == Timeline {
    recorders: [
      Recorder { name: "camera", capacity: 50, stored: 7 },
      Recorder { name: "radar", capacity: 20 },
    ],
    periods: [
      Period { start: 0, end: 10, downlink: 0, recorded: [0, 20] },
      Period { start: 10, end: 20, downlink: 30, recorded: [0, 0] },
      Period { start: 20, end: 25, downlink: 5, recorded: [0, 0] },
    ],
  }
}

fn parse_with(before: Str, after: Str) -> Timeline { parse(example.replace(before, after)).1 }

test "a recorder has the priority that it's given, or else 5" {
  priority = each(1..=9)
  timeline = parse_with(`"stored": 7`, "\"priority\": {priority}")
  expect timeline.recorders[0].priority == priority and timeline.recorders[1].priority == 5
}

test "a plan that contradicts itself is refused" {
  expect parse_with("camera", "radar") fails Mistake.repeated_recorder("radar")
  expect parse_with(`"name": "radar"`, `"name": "sonar"`) fails Mistake.unknown_recorder("radar")
  expect parse_with(`"start": 20`, `"start": 19`) fails Mistake.windows_overlap(19)
  expect parse_with(`"rate": 16`, `"rate": 4294967295`) fails Mistake.too_many_blocks
}

test "a name can't have any control character" {
  code = each(0, 0x1f, 0x7f, 0x85, 0x9f)
  expect parse_with("camera", "a\\u{code.hex(4)}b") fails Mistake.unprintable_name(_)
}

test "other names are accepted, even odd ones" {
  name = each("wide  camera", "(all)", "~", "камера", "\u{a0}radar", "radar\u{200b}")
  expect parse_with("camera", name).recorders[0].name == name
}

test "numbers out of range and unknown fields are refused" {
  (before, after) = each(
    (`"block_bits": 8`, `"block_bits": 0`),
    (`"capacity": 20`, `"capacity": 0`),
    (`"capacity": 20`, `"capacity": 4294967296`),
    (`"stored": 7`, `"stored": 51`),
    (`"stored": 7`, `"stord": 7`),
    (`"end": 10`, `"end": 0`),
    (`"end": 25`, `"end": 20`),
    (`"rate": 24`, `"rate": -1`),
  )

  expect parse_with(before, after) fails json.Error { .. }
}

fn expect_plain_reading(plan: Plan) {
  source = to_json(plan)
  if plain_periods(plan) is some(periods) {
    expect parse(source) == (plan, Timeline { recorders: plan.recorders, periods })
  } else {
    expect parse(source) fails Mistake.too_many_blocks
  }
}

test "a written plan's volumes match a plain reading of it" (sample: SamplePlan) {
  expect_plain_reading(sample.plan())
}

type FewSpans = List<Span> where it.size <= 4

test "any 32-bit numbers are counted exactly, or refused for a true reason" (
  block_bits: BlockBits,
  recordings: FewSpans,
  windows: FewSpans,
) {
  recorders = List.filled_by(3, r => Recorder { name: "r{r}", capacity: max_blocks })
  observations = List.filled_by(recordings.size, at => {
    Span { start, end, rate } = recordings[at]
    NamedObservation { recorder: "r{at % 3}", start, end, rate }
  })

  plan = Plan { block_bits, recorders, observations, windows }
  has_overlap = any at, a in windows { windows[..at].any(b => a.start < b.end and b.start < a.end) }
  if has_overlap {
    expect parse(to_json(plan)) fails Mistake.windows_overlap(_)
  } else {
    expect_plain_reading(plan)
  }
}
