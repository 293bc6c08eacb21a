{
  "block_bits": 8000,
  "recorders": [
    {"name": "camera", "capacity": 1000, "stored": 300},
    {"name": "radar", "capacity": 500, "stored": 200}
  ],
  "observations": [
    {"recorder": "radar", "start": 0, "end": 1000, "rate": 1600},
    {"recorder": "camera", "start": 2000, "end": 3000, "rate": 6400}
  ],
  "windows": [
    {"start": 1000, "end": 1600, "rate": 4000},
    {"start": 3000, "end": 4000, "rate": 8000}
  ]
}
