// Examples of the report, from running the whole command.
import ./main { flyby, run_on, run_on_json }
import ./written_plans { observation, plan_of, recorder, to_json, window }

const priorities_example: Str = embed "../examples/priorities.json"

with main

test "only the new plan makes room for the flyby's pictures" {
  expect run_on_json(flyby) == 0
  expect Stdout.out == """
    The new plan loses nothing.

    Blocks to transmit
    period  start   end  capacity  camera  radar
         2   1000  1600       300     300      0
         5   3000  4000      1000     800    200

    Replay of the new plan
    recorder  produced  sent  stored  lost  highest fill
    camera        1100  1100       0     0         80.0%
    radar          400   200     200     0         80.0%
    (all)         1500  1300     200     0         80.0%

    Replay of the old plan (fullest first)
    recorder  produced  sent  stored  lost  highest fill
    camera        1100   944      89    67        100.0%
    radar          400   356      44     0         80.0%
    (all)         1500  1300     133    67        100.0%

    """
}

test "pictures that overflow an empty recorder are lost in their own period" {
  expect run_on_json(flyby.replace("6400", "8008")) == 1
  expect Stdout.out.starts_with("Loss cannot be avoided in period 4, from 2000 s to 3000 s.\n")
  expect Stdout.out.contains("(all)         1701  1300     400     1        100.0%")
}

// The camera needs all of the first window, and is still 5 blocks short of room. The old rule gives
// it only 25 of those 50 blocks. The magnetometer cuts that window in three, and pads a block.
test "when loss can't be avoided, the whole report is still printed" {
  plan = plan_of(
    [
      recorder("camera", capacity: 100, stored: 60),
      recorder("radar", capacity: 50, stored: 40),
      recorder("mag", capacity: 30),
    ],
    [
      observation("camera", 60, 70, rate: 76),
      observation("mag", 20, 30, rate: 10),
      observation("mag", 100, 110, rate: 4),
    ],
    [window(80, 100, rate: 80), window(0, 50, rate: 8)],
  )

  expect run_on(plan) == 1
  expect Stdout.out == """
    Loss cannot be avoided in period 5, from 60 s to 70 s.

    Blocks to transmit
    period  start  end  capacity  camera  radar  mag
         1      0   20        20      20      0    0
         2     20   30        10      10      0    0
         3     30   50        20      20      0    0
         7     80  100       200     100     40   13

    Replay of the new plan
    recorder  produced  sent  stored  lost  highest fill
    camera         155   150       0     5        100.0%
    radar           40    40       0     0         80.0%
    mag             18    13       5     0         43.3%
    (all)          213   203       5     5        100.0%

    Replay of the old plan (fullest first)
    recorder  produced  sent  stored  lost  highest fill
    camera         155   125       0    30        100.0%
    radar           40    40       0     0         80.0%
    mag             18    13       5     0         43.3%
    (all)          213   178       5    30        100.0%

    Blocks that the new plan loses
    period  start  end  camera  radar  mag
         5     60   70       5      0    0

    """
}

test "every period that loses is listed, even without priorities" {
  plan = plan_of(
    [recorder("camera", capacity: 10, stored: 4), recorder("mag", capacity: 10)],
    [
      observation("camera", 0, 10, rate: 8),
      observation("camera", 20, 30, rate: 8),
      observation("mag", 20, 30, rate: 12),
    ],
    [window(10, 15, rate: 8)],
  )

  // To give one recorder the default priority is the same as to give none.
  source = to_json(plan).replace(`"name": "mag"`, `"name": "mag", "priority": 5`)
  expect source.count("priority") == 1
  expect run_on_json(source) == 1
  expect Stdout.out == """
    Loss cannot be avoided in period 1, from 0 s to 10 s.

    Blocks to transmit
    period  start  end  capacity  camera  mag
         2     10   15         5       5    0

    Replay of the new plan
    recorder  produced  sent  stored  lost  highest fill
    camera          24     5      10     9        100.0%
    mag             15     0      10     5        100.0%
    (all)           39     5      20    14        100.0%

    Replay of the old plan (fullest first)
    recorder  produced  sent  stored  lost  highest fill
    camera          24     5      10     9        100.0%
    mag             15     0      10     5        100.0%
    (all)           39     5      20    14        100.0%

    Blocks that the new plan loses
    period  start  end  camera  mag
         1      0   10       4    0
         4     20   30       5    5

    """
}

test "a recorder can be named (all), and the total comes last" {
  plan = plan_of(
    [recorder("(all)", capacity: 8, stored: 2)],
    [observation("(all)", 0, 10, rate: 3), observation("(all)", 5, 15, rate: 5)],
    [window(3, 12, rate: 7)],
  )

  expect run_on(plan) == 0
  expect Stdout.out == """
    The new plan loses nothing.

    Blocks to transmit
    period  start  end  capacity  (all)
         2      3    5         1      1
         3      5   10         4      4
         4     10   12         1      1

    Replay of the new plan
    recorder  produced  sent  stored  lost  highest fill
    (all)           13     6       7     0         87.5%
    (all)           13     6       7     0         87.5%

    Replay of the old plan (fullest first)
    recorder  produced  sent  stored  lost  highest fill
    (all)           13     6       7     0         87.5%
    (all)           13     6       7     0         87.5%

    """
}

test "a plan with no recorders still has its tables" {
  plan = plan_of([], [], [window(0, 10, rate: 8)])

  expect run_on(plan, with_playback: true) == 0
  expect Stdout.out == """
    The new plan loses nothing.

    Blocks to transmit
    period  start  end  capacity
         1      0   10        10

    Replay of the new plan
    recorder  produced  sent  stored  lost  highest fill
    (all)            0     0       0     0          0.0%

    Replay of the old plan (fullest first)
    recorder  produced  sent  stored  lost  highest fill
    (all)            0     0       0     0          0.0%

    Playback commands
    window  start  end  recorder  blocks

    """
}

// Parts of a block.

test "a window that's cut in the middle of a block carries one fewer" {
  var plan = plan_of(
    [recorder("camera", capacity: 10, stored: 10), recorder("mag", capacity: 9)],
    [observation("mag", 0, 10, rate: 1), observation("camera", 100, 110, rate: 100)],
    [window(0, 100, rate: 10)],
    block_bits: 100,
  )

  expect run_on(plan) == 0
  plan.observations[0].end = 5
  expect run_on(plan) == 1
}

test "a block can be sent while it's being recorded, but not with link time from before" {
  var plan = plan_of(
    [recorder("mag", capacity: 1)],
    [observation("mag", 0, 10, rate: 1), observation("mag", 20, 30, rate: 1)],
    [window(0, 10, rate: 10)],
    block_bits: 100,
  )

  expect run_on(plan) == 0
  plan.observations[0].start = 9
  expect run_on(plan) == 1
}

// Priorities.

test "the health recorder is saved at the camera's cost" {
  plan = plan_of(
    [
      recorder("camera", capacity: 100, stored: 90),
      recorder("health", capacity: 20, stored: 10, priority: 1),
    ],
    [observation("camera", 30, 40, rate: 32), observation("health", 30, 40, rate: 16)],
    [window(0, 30, rate: 8)],
  )

  expect run_on(plan) == 1
  expect Stdout.out == """
    Loss cannot be avoided in period 2, from 30 s to 40 s.

    Blocks to transmit
    period  start  end  capacity  camera  health
         1      0   30        30      20      10

    Replay of the new plan
    recorder  produced  sent  stored  lost  highest fill
    camera         130    20     100    10        100.0%
    health          30    10      20     0        100.0%
    (all)          160    30     120    10        100.0%

    Replay of the old plan (fullest first)
    recorder  produced  sent  stored  lost  highest fill
    camera         130    30     100     0        100.0%
    health          30     0      20    10        100.0%
    (all)          160    30     120    10        100.0%

    By priority
    priority  produced  new lost  old lost  new fill  old fill
           1        30         0        10    100.0%    100.0%
           5       130        10         0    100.0%    100.0%

    Blocks that the new plan loses
    period  start  end  camera  health
         2     30   40      10       0

    """
}

test "a second line says when the new plan loses sooner than it has to" {
  expect run_on_json(priorities_example) == 1
  expect Stdout.out == """
    Loss cannot be avoided in period 3, from 20 s to 30 s.
    To save more important data, the new plan first loses in period 2, from 10 s to 20 s.

    Blocks to transmit
    period  start  end  capacity  camera  radar
         1      0   10        10       0     10

    Replay of the new plan
    recorder  produced  sent  stored  lost  highest fill
    camera          30     0      20    10        100.0%
    radar           30    10      20     0        100.0%
    (all)           60    10      40    10        100.0%

    Replay of the old plan (fullest first)
    recorder  produced  sent  stored  lost  highest fill
    camera          30     5      20     5        100.0%
    radar           30     5      20     5        100.0%
    (all)           60    10      40    10        100.0%

    By priority
    priority  produced  new lost  old lost  new fill  old fill
           2        30         0         5    100.0%    100.0%
           9        30        10         5    100.0%    100.0%

    Blocks that the new plan loses
    period  start  end  camera  radar
         2     10   20      10      0

    """
}

test "what the important recorders leave of a window puts off the first loss" {
  plan = plan_of(
    [
      recorder("camera", capacity: 20, stored: 20, priority: 7),
      recorder("radar", capacity: 20, stored: 20, priority: 7),
      recorder("mag", capacity: 10, stored: 10),
      recorder("health", capacity: 10, stored: 10, priority: 1),
    ],
    [
      observation("camera", 20, 26, rate: 8),
      observation("radar", 30, 38, rate: 8),
      observation("mag", 40, 43, rate: 8),
      observation("health", 40, 44, rate: 8),
    ],
    [window(0, 13, rate: 8)],
  )

  expect run_on(plan) == 1
  expect Stdout.out == """
    Loss cannot be avoided in period 5, from 30 s to 38 s.

    Blocks to transmit
    period  start  end  capacity  camera  radar  mag  health
         1      0   13        13       6      0    3       4

    Replay of the new plan
    recorder  produced  sent  stored  lost  highest fill
    camera          26     6      20     0        100.0%
    radar           28     0      20     8        100.0%
    mag             13     3      10     0        100.0%
    health          14     4      10     0        100.0%
    (all)           81    13      60     8        100.0%

    Replay of the old plan (fullest first)
    recorder  produced  sent  stored  lost  highest fill
    camera          26     5      20     1        100.0%
    radar           28     4      20     4        100.0%
    mag             13     2      10     1        100.0%
    health          14     2      10     2        100.0%
    (all)           81    13      60     8        100.0%

    By priority
    priority  produced  new lost  old lost  new fill  old fill
           1        14         0         2    100.0%    100.0%
           5        13         0         1    100.0%    100.0%
           7        54         8         5    100.0%    100.0%

    Blocks that the new plan loses
    period  start  end  camera  radar  mag  health
         5     30   38       0      8    0       0

    """
}

test "without loss, the highest fill comes first, and then the most important" {
  plan = plan_of(
    [
      recorder("camera", capacity: 100, stored: 50, priority: 9),
      recorder("radar", capacity: 50, stored: 20),
      recorder("health", capacity: 40, stored: 20, priority: 1),
    ],
    [
      observation("camera", 40, 50, rate: 64),
      observation("radar", 40, 50, rate: 24),
      observation("health", 40, 50, rate: 8),
    ],
    [window(0, 33, rate: 16)],
  )

  expect run_on(plan) == 0
  expect Stdout.out == """
    The new plan loses nothing.

    Blocks to transmit
    period  start  end  capacity  camera  radar  health
         1      0   33        66      50     10       6

    Replay of the new plan
    recorder  produced  sent  stored  lost  highest fill
    camera         130    50      80     0         80.0%
    radar           50    10      40     0         80.0%
    health          30     6      24     0         60.0%
    (all)          210    66     144     0         80.0%

    Replay of the old plan (fullest first)
    recorder  produced  sent  stored  lost  highest fill
    camera         130    37      93     0         93.0%
    radar           50    14      36     0         72.0%
    health          30    15      15     0         50.0%
    (all)          210    66     144     0         93.0%

    By priority
    priority  produced  new lost  old lost  new fill  old fill
           1        30         0         0     60.0%     50.0%
           5        50         0         0     80.0%     72.0%
           9       130         0         0     80.0%     93.0%

    """
}

test "with loss, the other priorities' fills are still lowered in order" {
  plan = plan_of(
    [
      recorder("camera", capacity: 10, priority: 1),
      recorder("radar", capacity: 40, stored: 20, priority: 3),
      recorder("mag", capacity: 40, stored: 20, priority: 2),
    ],
    [
      observation("camera", 30, 45, rate: 8),
      observation("radar", 30, 45, rate: 8),
      observation("mag", 30, 45, rate: 8),
    ],
    [window(0, 20, rate: 8)],
  )

  expect run_on(plan) == 1
  expect Stdout.out == """
    Loss cannot be avoided in period 3, from 30 s to 45 s.

    Blocks to transmit
    period  start  end  capacity  camera  radar  mag
         1      0   20        20       0      5   15

    Replay of the new plan
    recorder  produced  sent  stored  lost  highest fill
    camera          15     0      10     5        100.0%
    radar           35     5      30     0         75.0%
    mag             35    15      20     0         50.0%
    (all)           85    20      60     5        100.0%

    Replay of the old plan (fullest first)
    recorder  produced  sent  stored  lost  highest fill
    camera          15     0      10     5        100.0%
    radar           35    10      25     0         62.5%
    mag             35    10      25     0         62.5%
    (all)           85    20      60     5        100.0%

    By priority
    priority  produced  new lost  old lost  new fill  old fill
           1        15         5         5    100.0%    100.0%
           2        35         0         0     50.0%     62.5%
           3        35         0         0     75.0%     62.5%

    Blocks that the new plan loses
    period  start  end  camera  radar  mag
         3     30   45       5      0    0

    """
}
