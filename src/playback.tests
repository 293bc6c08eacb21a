// Examples of gathered commands, from running the whole command. Those that take turns, and the
// warnings, are in interleave.tests.
import ./legacy { Span }
import ./main { playback_table }
import ./written_plans { observation, plan_of, recorder, window }

with main

// The radar is more important, but has nothing to send until 20 s.
fn late_radar(first_window: Span) -> Plan {
  plan_of(
    [recorder("camera", capacity: 40, stored: 15), recorder("radar", capacity: 40, priority: 1)],
    [
      observation("radar", 20, 30, rate: 8),
      observation("camera", 60, 70, rate: 8),
      observation("radar", 60, 70, rate: 4),
    ],
    [first_window, window(80, 100, rate: 8)],
  )
}

// The table, and commands that run back to back.

test "the most important recorder is played back first, and an empty one has no command" {
  plan = plan_of(
    [
      recorder("camera", capacity: 40, stored: 30),
      recorder("radar", capacity: 20, stored: 15, priority: 2),
      recorder("dust", capacity: 10, priority: 1),
    ],
    [],
    [window(100, 130, rate: 16)],
  )

  expect playback_table(plan, exit_code: 0) == """
    window    start      end  recorder  blocks
         1  100.000  107.500     radar      15
         1  107.500  122.500    camera      30

    """
}

test "a recorder's amounts in a window are gathered into one command" {
  plan = plan_of(
    [recorder("camera", capacity: 40, stored: 30), recorder("radar", capacity: 40)],
    [observation("radar", 10, 20, rate: 8), observation("camera", 40, 50, rate: 32)],
    [window(0, 30, rate: 8), window(60, 120, rate: 8)],
  )

  expect playback_table(plan, exit_code: 0) == """
    window    start      end  recorder  blocks
         1    0.000   30.000    camera      30
         2   60.000  100.000    camera      40
         2  100.000  110.000     radar      10

    """
}

test "recorders that share a priority go as listed, and times are rounded down" {
  plan = plan_of(
    [
      recorder("radar", capacity: 4, stored: 1),
      recorder("magnetometer", capacity: 4, stored: 1),
      recorder("camera", capacity: 4, stored: 1),
    ],
    [],
    [window(5, 14, rate: 3)],
  )

  expect playback_table(plan, exit_code: 0) == """
    window   start     end      recorder  blocks
         1   5.000   7.666         radar       1
         1   7.666  10.333  magnetometer       1
         1  10.333  13.000        camera       1

    """
}

test "on a fast link, several commands can have the same printed start" {
  plan = plan_of(
    [
      recorder("health", capacity: 1, stored: 1, priority: 1),
      recorder("mag", capacity: 1, stored: 1, priority: 2),
      recorder("camera", capacity: 1000, stored: 1000),
    ],
    [],
    [window(0, 1, rate: 20_000_000)],
    block_bits: 8000,
  )

  expect playback_table(plan, exit_code: 0) == """
    window  start    end  recorder  blocks
         1  0.000  0.000    health       1
         1  0.000  0.000       mag       1
         1  0.000  0.400    camera    1000

    """
}

test "windows are numbered in order of time, even those that touch or send nothing" {
  plan = plan_of(
    [recorder("camera", capacity: 50)],
    [observation("camera", 10, 20, rate: 24)],
    [
      window(50, 60, rate: 32),
      window(0, 10, rate: 8),
      window(40, 50, rate: 8),
      window(25, 30, rate: 0),
    ],
  )

  expect playback_table(plan, exit_code: 0) == """
    window   start     end  recorder  blocks
         3  40.000  50.000    camera      10
         4  50.000  55.000    camera      20

    """
}

test "the commands come after the table of losses" {
  plan = plan_of(
    [recorder("camera", capacity: 20, priority: 9), recorder("radar", capacity: 20, priority: 2)],
    [observation("camera", 0, 10, rate: 24), observation("radar", 0, 10, rate: 8)],
    [window(20, 40, rate: 16)],
  )

  expect playback_table(plan, exit_code: 1) == """
    window   start     end  recorder  blocks
         1  20.000  25.000     radar      10
         1  25.000  35.000    camera      20

    """
}

test "if nothing is sent, the table of commands has just its headings" {
  plan = plan_of([recorder("camera", capacity: 20, stored: 5)], [], [window(0, 7, rate: 1)])

  expect playback_table(plan, exit_code: 0) == """
    window  start  end  recorder  blocks

    """
}

test "commands' times are exact with the largest numbers" {
  plan = plan_of(
    [
      recorder("camera", capacity: 200, stored: 100),
      recorder("radar", capacity: 400, stored: 200, priority: 1),
    ],
    [],
    [window(4_294_967_000, 4_294_967_295, rate: 4_294_967_295)],
    block_bits: 4_000_000_000,
  )

  expect playback_table(plan, exit_code: 0) == """
    window           start             end  recorder  blocks
         1  4294967000.000  4294967186.264     radar     200
         1  4294967186.264  4294967279.396    camera     100

    """
}

test "a recorder that's just full when its turn comes isn't moved" {
  plan = plan_of(
    [
      recorder("camera", capacity: 100, stored: 100, priority: 1),
      recorder("radar", capacity: 80, stored: 60),
    ],
    [observation("radar", 0, 20, rate: 16)],
    [window(0, 20, rate: 80)],
  )

  expect playback_table(plan, exit_code: 0) == """
    window   start     end  recorder  blocks
         1   0.000  10.000    camera     100
         1  10.000  20.000     radar     100

    """
}

// Pauses.

test "a pause keeps a window's commands gathered and in order, if there's time for it" {
  plan = late_radar(window(0, 50, rate: 16))
  expect playback_table(plan, exit_code: 0).starts_with("""
    window   start     end  recorder  blocks
         1  25.000  30.000     radar      10
         1  30.000  37.500    camera      15
         2
    """)
}

test "a command waits until it won't overtake its recording" {
  plan = plan_of(
    [recorder("camera", capacity: 500)],
    [observation("camera", 0, 100, rate: 8)],
    [window(0, 200, rate: 80)],
  )

  expect playback_table(plan, exit_code: 0) == """
    window   start      end  recorder  blocks
         1  90.000  100.000    camera     100

    """
}

test "it waits even if its window is a single period" {
  plan = plan_of(
    [recorder("camera", capacity: 100)],
    [observation("camera", 0, 100, rate: 8)],
    [window(0, 100, rate: 80)],
  )

  expect playback_table(plan, exit_code: 0) == """
    window   start      end  recorder  blocks
         1  90.000  100.000    camera     100

    """
}

test "only the command that would overtake its recording waits" {
  plan = plan_of(
    [
      recorder("wide camera", capacity: 40, stored: 30, priority: 1),
      recorder("radar", capacity: 500),
    ],
    [observation("radar", 0, 100, rate: 8)],
    [window(0, 200, rate: 32)],
  )

  expect playback_table(plan, exit_code: 0) == """
    window   start      end     recorder  blocks
         1   0.000    7.500  wide camera      30
         1  75.000  100.000        radar     100

    """
}

// The camera's seventh block is recorded at 28.625 s, and seven take 9.625 s to send.
test "a command waits no longer than the first whole second that will do" {
  plan = plan_of(
    [recorder("camera", capacity: 3), recorder("radar", capacity: 7, stored: 1, priority: 2)],
    [
      observation("camera", 18, 41, rate: 8),
      observation("radar", 4, 7, rate: 6),
      observation("radar", 1, 20, rate: 10),
    ],
    [window(0, 30, rate: 8), window(38, 44, rate: 24)],
    block_bits: 11,
  )

  expect playback_table(plan, exit_code: 1).starts_with("""
    window   start     end  recorder  blocks
         1   0.000  17.875     radar      13
         1  19.000  28.625    camera       7
         2
    """)
}

test "a command waits for its recording after a loss too" {
  plan = plan_of(
    [recorder("camera", capacity: 20)],
    [observation("camera", 0, 10, rate: 24), observation("camera", 30, 40, rate: 8)],
    [window(10, 20, rate: 16), window(30, 40, rate: 40)],
  )

  expect playback_table(plan, exit_code: 1) == """
    window   start     end  recorder  blocks
         1  10.000  20.000    camera      20
         2  38.000  40.000    camera      10

    """
}

// Windows that are cut into runs of periods.

test "with no time for a pause, a less important recorder uses the time before the recording" {
  plan = late_radar(window(0, 30, rate: 40))
  expect playback_table(plan, exit_code: 0).starts_with("""
    window   start     end  recorder  blocks
         1   0.000   3.000    camera      15
         1  28.000  30.000     radar      10
         2
    """)
}

test "a command in a later run waits for its recording" {
  plan = plan_of(
    [recorder("camera", capacity: 40, stored: 12), recorder("radar", capacity: 40, priority: 1)],
    [observation("radar", 20, 30, rate: 16)],
    [window(0, 30, rate: 32)],
  )

  expect playback_table(plan, exit_code: 0) == """
    window   start     end  recorder  blocks
         1   0.000   3.000    camera      12
         1  25.000  30.000     radar      20

    """
}

test "a command doesn't come before its blocks are recorded, and other windows are as usual" {
  expect playback_table(late_radar(window(0, 30, rate: 8)), exit_code: 0) == """
    window   start     end  recorder  blocks
         1   0.000  15.000    camera      15
         1  20.000  30.000     radar      10
         2  80.000  85.000     radar       5
         2  85.000  95.000    camera      10

    """
}

// If the radar went first, the camera would lose 10 blocks, or be 75% full and not 50%.
test "a recorder doesn't overflow, or pass its highest fill, while a more important one sends" {
  (capacity, radar_rate) = each((20, 24), (40, 8))
  plan = plan_of(
    [
      recorder("camera", capacity: capacity, stored: 20),
      recorder("radar", capacity: 40, stored: 20, priority: 1),
    ],
    [
      observation("camera", 0, 4, rate: 8),
      observation("camera", 4, 10, rate: 8),
      observation("radar", 30, 40, rate: u32(radar_rate)),
    ],
    [window(0, 20, rate: 8)],
  )

  expect playback_table(plan, exit_code: 0) == """
    window   start     end  recorder  blocks
         1   0.000  10.000    camera      10
         1  10.000  20.000     radar      10

    """
}
