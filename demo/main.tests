import clocktree { Rate, Refusal }
import system { FakeLog, FakeStdout }

test "the demo tells its story" {
  var stdout = FakeStdout.new()
  code = with Console = edit stdout, Log = FakeLog.new() { main() }
  expect code == 0
  expect stdout.out.utf8_lossy() == """
    governor asks for 1,800,000,000 Hz, within 0 ppm
      wrote 0x14=0 0x10=75 0x1c=3 0x14=1
      got 1,800,000,000 Hz
      the cache is at 600,000,000 Hz
    serial asks for 1,843,200 Hz, within 20000 ppm
      wrote 0x50=17 0x4c=1 0x50=430
      got 1,841,860 20/43 Hz
    sound asks for 12,288,000 Hz, within 0 ppm
      wrote 0x34=0 0x24=64 0x30=31 0x2c=1 0x30=125 0x34=1 0x38=16
      got 12,288,000 Hz
    sound pins 12,288,000 Hz
    video asks for 148,500,000 Hz, within 100 ppm
      refused: audio has a pinned rate
    video asks for 148,500,000 Hz, within 50000 ppm
      wrote 0x38=10
      got 153,600,000 Hz
    the core pll jams
    governor asks for 1,608,000,000 Hz, within 0 ppm
      wrote 0x14=0 0x10=67
      refused: core pll failed to lock
      the cpu is at 24,000,000 Hz
    the chip is reset
    video asks to keep 148,500,000 Hz, within 5000 ppm
      wrote 0x34=0 0x24=99 0x34=1 0x38=16
      got 148,500,000 Hz
    sound asks for 12,288,000 Hz, within 0 ppm
      refused: display has a kept rate
    sound asks for 12,288,000 Hz, within 100 ppm
      wrote 0x34=0 0x20=23 0x24=1001 0x30=21 0x2c=1 0x30=85 0x34=1 0x38=7
      got 12,288,491 19/391 Hz
      the display is at 149,217,391 7/23 Hz
    video releases the display
    sound asks for 12,288,000 Hz, within 0 ppm
      wrote 0x2c=0 0x34=0 0x20=1 0x24=64 0x2c=1 0x30=125 0x34=1 0x38=10
      got 12,288,000 Hz
    cache asks to keep 600,000,000 Hz, within 0 ppm
      got 600,000,000 Hz
    the core pll jams, just once
    governor asks for 1,800,000,000 Hz, within 0 ppm
      wrote 0x14=0 0x10=75
      refused: core pll failed to lock
      the cache is unmet
    governor asks for 1,800,000,000 Hz, within 0 ppm
      wrote 0x10=75 0x1c=3 0x14=1 0x1c=8 0x1c=3
      got 1,800,000,000 Hz
      the cache is met
    the chip is reset, and gets hot
    thermal limits the cpu to 600,000,000 Hz
      refused: cpu would be clocked above its limit
      its limit is 1,800,000,000 Hz
    thermal asks for 600,000,000 Hz, within 0 ppm
      wrote 0x18=2
      got 600,000,000 Hz
    thermal limits the cpu to 600,000,000 Hz
      its limit is 600,000,000 Hz
    governor asks for 1,800,000,000 Hz, within 0 ppm
      refused: cpu would be clocked above its limit
    the chip cools
    thermal limits the cpu to 1,800,000,000 Hz
      its limit is 1,800,000,000 Hz
    governor asks for 1,800,000,000 Hz, within 0 ppm
      wrote 0x14=0 0x10=75 0x1c=3 0x14=1 0x18=1
      got 1,800,000,000 Hz

    """
}

test "after a failed lock, the cache leaves the crystal with the cpu, whose switch it shares" {
  (tree, devices) = kestrel.describe()
  var registers = Registers.after_boot()
  var clocks = with Chip = edit registers { Clocks.attach(tree) }

  registers.jammed = kestrel.core_pll
  with Chip = edit registers {
    expect clocks.set_rate("governor", devices.cpu, 1608 * mhz, 0) fails Refusal {
      name: "core pll",
      reason: :no_lock,
    }
  }

  expect clocks.rate(devices.cache) == Rate(12 * mhz)

  registers.jammed = none
  registers.writes.clear()
  _ = with Chip = edit registers { clocks.set_rate("governor", devices.cpu, 1200 * mhz, 0) }

  // The last write takes the cache's divider as near to the parked rate as it goes.
  expect registers.writes == [(0x10, 100), (0x18, 2), (0x1c, 4), (0x14, 1), (0x1c, 8)]
  expect clocks.rate(devices.cache) == Rate(300 * mhz)
}
