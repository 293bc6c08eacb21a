import ./timeline { Period }

const example = """
  \{
    "block_bits": 8,
    "recorders": [\{"name": "camera", "capacity": 50, "stored": 7}, \{"name": "radar", "capacity": 20}],
    "observations": [\{"recorder": "radar", "start": 0, "end": 10, "rate": 16}],
    "windows": [\{"start": 20, "end": 25, "rate": 8}, \{"start": 10, "end": 20, "rate": 24}]
  }
  """

test "a plan becomes volumes, with its windows in order" {
  expect parse(example) == Timeline {
    recorders: [
      Recorder { name: "camera", capacity: 50, stored: 7 },
      Recorder { name: "radar", capacity: 20 },
    ],
    periods: [
      Period { start: 0, end: 10, downlink: 0, recorded: [0, 20] },
      Period { start: 10, end: 20, downlink: 30, recorded: [0, 0] },
      Period { start: 20, end: 25, downlink: 5, recorded: [0, 0] },
    ],
  }
}

fn parse_with(before: Str, after: Str) -> Timeline { parse(example.replace(before, after)) }

test "a plan that contradicts itself is refused" {
  expect parse_with("camera", "radar") fails Mistake.repeated_recorder("radar")
  expect parse_with(`"name": "radar"`, `"name": "sonar"`) fails Mistake.unknown_recorder("radar")
  expect parse_with(`"start": 20`, `"start": 19`) fails Mistake.windows_overlap(19)
  expect parse_with(`"rate": 16`, `"rate": 4294967295`) fails Mistake.too_many_blocks
}

test "numbers out of range and unknown fields are refused" {
  (before, after) = each(
    (`"block_bits": 8`, `"block_bits": 0`),
    (`"capacity": 20`, `"capacity": 0`),
    (`"capacity": 20`, `"capacity": 4294967296`),
    (`"stored": 7`, `"stored": 51`),
    (`"stored": 7`, `"stord": 7`),
    (`"end": 10`, `"end": 0`),
    (`"end": 25`, `"end": 20`),
    (`"rate": 24`, `"rate": -1`),
  )

  expect parse_with(before, after) fails json.Error { .. }
}
