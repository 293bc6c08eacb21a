// Examples of commands that take turns, from running the whole command.
import ./main { playback_table }
import ./plan { Plan }
import ./whole_runs { expect_no_warning }
import ./written_plans { observation, plan_of, recorder, window }

with main

test "a small recorder is played back each time that it fills" {
  plan = plan_of(
    [recorder("a", capacity: 20)],
    [observation("a", 10, 110, rate: 8)],
    [window(0, 200, rate: 80)],
  )

  expect playback_table(plan, exit_code: 0) == """
    window    start      end  recorder  blocks
         1   30.000   32.200         a      22
         1   52.000   54.200         a      22
         1   74.000   76.200         a      22
         1   96.000   98.200         a      22
         1  108.800  110.000         a      12

    """
}

test "a recorder doesn't overflow while it waits its turn" {
  plan = plan_of(
    [recorder("a", capacity: 1000, stored: 900), recorder("b", capacity: 100, stored: 80)],
    [observation("b", 0, 100, rate: 8)],
    [window(0, 100, rate: 80)],
  )

  expect playback_table(plan, exit_code: 0) == """
    window   start      end  recorder  blocks
         1   0.000    8.800         b      88
         1   8.800   91.500         a     827
         1  91.500  100.000         b      85

    """
}

test "a window that's rearranged loses nothing by it" {
  plan = plan_of(
    [
      recorder("a", capacity: 100, stored: 100, priority: 1),
      recorder("b", capacity: 60, stored: 50, priority: 2),
      recorder("c", capacity: 10_000, stored: 100, priority: 9),
    ],
    [observation("c", 0, 10, rate: 80), observation("b", 10, 30, rate: 40)],
    [window(0, 30, rate: 80)],
  )

  expect playback_table(plan, exit_code: 0) == """
    window   start     end  recorder  blocks
         1   0.000  10.000         c     100
         1  10.000  20.000         b     100
         1  20.000  30.000         a     100

    """
}

test "a small recorder that never stops takes turns with a large one" {
  plan = plan_of(
    [recorder("health", capacity: 10, priority: 1), recorder("camera", capacity: 200, stored: 150)],
    [observation("health", 0, 40, rate: 8)],
    [window(0, 40, rate: 40)],
  )

  expect playback_table(plan, exit_code: 0) == """
    window   start     end  recorder  blocks
         1   2.000   2.400    health       2
         1   2.400  12.000    camera      48
         1  12.000  14.400    health      12
         1  14.400  24.000    camera      48
         1  24.000  26.400    health      12
         1  26.400  36.000    camera      48
         1  36.000  38.400    health      12
         1  38.400  39.600    camera       6
         1  39.600  40.000    health       2

    """
}

// One command would have to start at 8.5714 s. From 8.571 s it would get four blocks ahead.
test "on a fast link, a second pause keeps a command from running ahead" {
  plan = plan_of(
    [recorder("camera", capacity: 1_000_000)],
    [observation("camera", 0, 10, rate: 80_000)],
    [window(0, 10, rate: 560_000)],
  )

  expect playback_table(plan, exit_code: 0) == """
    window  start     end  recorder  blocks
         1  8.571   9.998    camera   99930
         1  9.999  10.000    camera      70

    """
}

test "a billion blocks aren't chosen one at a time while two slow recorders are full" {
  plan = plan_of(
    [
      recorder("health", capacity: 1, stored: 1, priority: 1),
      recorder("mag", capacity: 1, stored: 1, priority: 1),
      recorder("camera", capacity: 1_000_000_000, stored: 1_000_000_000),
    ],
    [
      observation("health", 0, 100, rate: 1),
      observation("mag", 0, 100, rate: 1),
      observation("camera", 0, 100, rate: 1_000_000_000),
    ],
    [window(0, 100, rate: 1_000_000_000)],
    block_bits: 100,
  )

  expect_no_warning(plan)
}

// The limit on commands, and the warning.

test "a window that would need too many commands gets a warning" {
  plan = plan_of(
    [recorder("camera", capacity: 1, stored: 1)],
    [observation("camera", 100, 200, rate: 8000)],
    [window(0, 10, rate: 8), window(100, 200, rate: 80_000)],
  )

  expect playback_table(plan, exit_code: 0) == """
    window    start      end  recorder  blocks
         1    0.000    1.000    camera       1
         2  100.000  110.000    camera  100000

    Warning: the commands for window 2 can lose blocks or run ahead of a recording.

    """
}

// A recorder that holds one block can send two in a command.
fn plan_for_one_block_recorder(seconds: u32) -> Plan {
  plan_of(
    [recorder("camera", capacity: 1)],
    [observation("camera", 0, 2 * seconds, rate: 8)],
    [window(seconds, 2 * seconds, rate: 80), window(0, seconds, rate: 80)],
  )
}

test "a recorder can have 1,000 commands in each period" {
  table = playback_table(plan_for_one_block_recorder(1999), exit_code: 0)
  expect table.lines().size == 1 + 2 * 1000 and not table.contains("Warning")
}

test "each window that would need more gets a warning, in order" {
  expect playback_table(plan_for_one_block_recorder(2001), exit_code: 0) == """
    window     start       end  recorder  blocks
         1     0.000   200.100    camera    2001
         2  2001.000  2201.100    camera    2001

    Warning: the commands for window 1 can lose blocks or run ahead of a recording.
    Warning: the commands for window 2 can lose blocks or run ahead of a recording.

    """
}

test "a plan that loses blocks between its windows gets its warnings too" {
  plan = plan_of(
    [recorder("camera", capacity: 1)],
    [observation("camera", 0, 30, rate: 8000)],
    [window(20, 30, rate: 80_000), window(0, 10, rate: 80_000)],
  )

  expect playback_table(plan, exit_code: 1) == """
    window   start     end  recorder  blocks
         1   0.000   1.000    camera   10000
         2  20.000  21.000    camera   10001

    Warning: the commands for window 1 can lose blocks or run ahead of a recording.
    Warning: the commands for window 2 can lose blocks or run ahead of a recording.

    """
}
