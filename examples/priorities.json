{
  "block_bits": 8,
  "recorders": [
    {"name": "camera", "capacity": 20, "stored": 20, "priority": 9},
    {"name": "radar", "capacity": 20, "stored": 20, "priority": 2}
  ],
  "observations": [
    {"recorder": "camera", "start": 10, "end": 20, "rate": 8},
    {"recorder": "radar", "start": 20, "end": 30, "rate": 8}
  ],
  "windows": [{"start": 0, "end": 10, "rate": 8}]
}
