# clocktree
A clock driver, as a Stet package. You describe a chip's tree of multipliers, dividers and switches, and ask for a frequency and a tolerance. It searches for settings in exact fractions, and writes the registers in an order that's safe for the other devices, parking branches on a spare source while a multiplier locks. You get the rate achieved, or the name of the device that prevented it.

## Using it
Add this folder to your program with `stet add DIR local/clocktree`, and provide the `Chip` port, which reaches the registers.

```stet
import local/clocktree { Band, Chip, Clocks, Ratios, Register, Tree }

const mhz = 1_000_000

// A stand-in for the hardware.
type Registers { values: List<u32> }

Registers is Chip {
  fn read(self, register: Register) -> u32 { @values[register] }
  fn write(edit self, register: Register, value: u32) { @values[register] = value }
  fn wait_for_lock(self, _register: Register) -> Bool { true }
}

fn main() {
  // Each part has a name, a register and its input.
  var tree = Tree(24 * mhz)
  band = Band { lowest: 400 * mhz, highest: 1200 * mhz }
  pll = tree.add_multiplier("pll", 0, tree.crystal(), Ratios { lowest: 16, highest: 50 }, band)
  source = tree.add_switch("switch", 1, [tree.crystal(), pll])
  divider = tree.add_divider("divider", 2, source, Ratios { lowest: 1, highest: 16 })
  card = tree.add_device("card", 3, divider, limit: 208 * mhz)
  camera = tree.add_device("camera", 4, source, limit: 1200 * mhz)

  with Chip = Registers { values: [25, 1, 6, 1, 1] } {
    var clocks = Clocks.attach(tree)

    // The first argument names the driver that asks. The tolerance is in parts per million.
    rate = clocks.set_rate("disk", card, 107 * mhz, tolerance: 5000)
    Console.print("{rate}")  // 106,909,090 10/11 Hz

    _ = clocks.pin("disk", card)
    _ = clocks.set_rate("video", camera, 720 * mhz, tolerance: 0) catch refusal {
      Console.print("{refusal}")  // card has a pinned rate
    }
  }
}
```

| Call | What it does |
|-|-|
| `Clocks.attach(tree)` | Reads the registers, and takes over the chip as it is. |
| `set_rate(driver, device, target, tolerance)` | Retunes the chip, and returns the device's exact rate. |
| `keep(driver, device, target, tolerance)` | The same, and if it's granted, the target and tolerance stand. |
| `release(driver, device)` | Ends that driver's standing request, if it has one, and writes nothing. |
| `unmet()` | Lists the kept devices that have no clock, or a rate outside their tolerance or above their limit, in the order that they were added. |
| `pin(driver, device)`, `unpin(driver, device)` | Holds a device at its present rate, and lets it go. Only that driver's own request for it can change the rate, and even that has to keep it on a working clock. |
| `set_limit(device, limit)` | Lowers a device's limit, or raises it again as far as the rated one, and writes nothing. |
| `start(device)`, `stop(driver, device)` | Opens or closes a device's gate. |
| `rate(device)`, `limit(device)`, `is_running(device)`, `find_device(name)` | Answer without touching the chip. |

A call that's refused fails with a `Refusal`, which has a `name` and a `reason`.

| Reason | Who is named |
|-|-|
| `pinned` | A device whose pinned rate would change, even for a moment |
| `kept` | A kept device that would end up unmet, or that already has another keeper |
| `too_fast` | A device that would go above its limit, or whose limit would go above its rated one |
| `no_source` | A running or pinned device that would have no working clock, usually for want of a spare, or a stopped one that has none to start or pin |
| `out_of_reach` | The device that was asked about, since no settings give the rate |
| `no_lock` | A multiplier that failed to lock. The writes stopped there, and its branches stay parked |
| `bad_setting` | A part whose register was out of range at `attach` |

demo/main.stet has several drivers share a larger invented chip, and prints each write:

    stet build demo/main.stet -o tmp/demo && tmp/demo

## Keeping a rate
A plain request is forgotten once it's granted, and a pin forbids even parking. A kept rate lies between the two. The device may be parked or slowed during another request, but has to end up *met*: within its tolerance and its limit, whether it's running or stopped. On the demo's chip:

```stet
_ = clocks.keep("video", display, 148_500_000, tolerance: 5000)  // 148,500,000 Hz

// Audio gets 12,288,491 19/391 Hz, and the display ends at 149,217,391 7/23 Hz.
_ = clocks.set_rate("sound", audio, 12_288_000, tolerance: 100)

_ = clocks.set_rate("sound", audio, 12_288_000, tolerance: 0) catch refusal {
  Console.print("{refusal}")  // display has a kept rate
}

clocks.release("video", display)
```

- **A device has one keeper.** Another driver's keep is refused, and its plain request has to stay within the keeper's tolerance. The keeper's own request, once granted, replaces the standing one if it's a keep, and ends it if it's plain. A refusal changes no standing request.
- **Only its own parts are retuned for it.** Those are the dividers and switches that can feed it and no other device, and they have to draw on a source that's working when the request is done. No multiplier or shared part is retuned for its sake, and nor is a divider ahead of a multiplier that it stays on. So a request is refused if it could only be met that way.
- **A kept neighbor whose rate changes,** even for a moment, ends as near to its target as its own parts and its limit allow. A met one that isn't disturbed is left as it is.
- **`kept` is the last reason to be given.** Unless it's a second keeper's, a request that would be refused with nothing kept gets that refusal. Otherwise the standing requests are counted in by the devices' order, and the first that makes it impossible is named.
- **A failed lock can leave it unmet,** so look at `unmet()` after a `no_lock`. It then prevents nothing. Each request that's granted for another device puts it right, if it isn't pinned and its own parts can meet it.

## Changing a limit
The limit that the tree gives a device is its *rated* one. Any driver may set a lower one, as for a hot chip, and the last that was granted stands. From then on it counts wherever the rated one did: in requests, parking, `start` and kept rates. On the demo's chip, whose cpu starts at 1200 MHz:

```stet
_ = clocks.set_rate("thermal", cpu, 600 * mhz, tolerance: 0)  // Slow it first.
clocks.set_limit(cpu, 600 * mhz)
Console.print("{clocks.limit(cpu)}")  // 600000000

_ = clocks.set_rate("governor", cpu, 1800 * mhz, tolerance: 0) catch refusal {
  Console.print("{refusal}")  // cpu would be clocked above its limit
}

clocks.set_limit(cpu, 1800 * mhz)  // It stays at 600 MHz until a request changes that.
```

`set_limit` retunes nothing, and a refusal names the device and changes nothing.
- **A limit above the rated one** is refused with `too_fast`.
- **So is one below a running device's rate.** Slow or stop the device first. If tasks share the `Clocks`, make both calls in one edit, so that no request gets between them.
- **A stopped device may be left above its new limit,** even if it's pinned, and can't be started while it is. But if it's kept and met, that's refused with `kept`, until its keeper releases it or a request slows it.

## What it expects of a chip
- Each part has a register of its own, which holds the plain factor, divisor or input position. Each device has a gate that holds 0 or 1. Your `Chip` can map these to real bit fields.
- Dividers and switches change without a glitch.
- A multiplier loses its lock when its register is written, or that of any part that feeds it.
- Nothing else writes these registers. Tasks that share a `Clocks` keep it in a shared type, as tests/concurrent_drivers.tests does.

## Which settings it picks
Of the settings within the tolerance and the device's limit that leave room for the kept devices, it prefers, in this order, those that avoid a multiplier whose last lock failed, retune parts that feed the fewest other running devices, come nearest to the target, and relock the fewest multipliers.

To make room, it raises dividers and moves switches to spare sources. If a later write would spoil the spare that a device is parked on, it's moved to another that it had at the start. Parking can slow a spare's own devices for a while. Afterward it brings each part back toward its old rate, one at a time, and doesn't search for the neighbors' best settings. **A rate that isn't pinned or kept may change,** up to its device's limit.

A stopped device is parked too, so that it can still be started if the lock fails, and that's looked at again before each lock. But unless it's pinned or kept, it never gets in a request's way, except that kept devices are put right from what its parking leaves. It's left where it is if it has no spare, or if parking it would change a running or pinned device's rate, or unlock another multiplier.

It doesn't prepare a spare, other than by slowing it down. So a request is refused if it could only be met by first locking another multiplier, tuning a spare to a pinned rate, or moving several switches to make one spare. Retune the device that's named yourself, and ask again.

## How sure it is
The proofs are about the driver's record of the chip, and the calls that it makes to `Chip`. They take it that the chip behaves as described above, and that a multiplier which has locked stays locked until a write disturbs it.

**Checked on every call.** Before its first write, a request (`set_rate` or `keep`) rehearses its whole plan on a copy of the record. If the plan would break a rule, the call panics with nothing written. It's proved that no plan skips this check, and that these rules follow from it.
- After each write, every running device has a working source and is within its limit.
- After each write, every pinned device has a working clock, even if it's stopped.
- After each write, every pinned rate is what it was at the start. The one exception is the driver's own pin on the device that it's retuning.
- A multiplier is only written when its input is working, and with a factor that puts it inside its band.
- A request that's granted leaves its device with a working clock, within the tolerance and its limit, even if it's stopped. Those comparisons are exact.
- A kept device that was met is still met at the end, unless a multiplier fails to lock, or its keeper's own request replaces the standing one.

**Proved.**
- No other call changes a rate, takes a running device above its limit, or takes a kept device from met to unmet.
- The rate that `rate`, `pin`, `keep` or `set_rate` returns is exactly the one that the record gives.
- The record follows the chip. `attach` records what each register answered, except for a lock on a multiplier whose input isn't working, and writes nothing. After any later call, each setting and gate is the last value that was written to its register, and no register is shared. A write unlocks exactly the multipliers that its part feeds, including itself.
- Each write to a multiplier is followed by a wait for it. If it fails to lock, it's recorded as not working, nothing more is written, and `set_rate` fails with `no_lock`. Any other refusal by `set_rate` has written nothing. `keep` makes its request through `set_rate`, but that it passes on the same refusal is only tested.
- `start` succeeds exactly when the device's clock is working and within its limit, and `stop` exactly when no other driver has pinned it. Each then makes one write, to that device's gate.
- `pin` adds just that driver's pin on that device, or none if it's refused, and `unpin` drops just that one. No other call adds or drops any.
- A device has at most one keeper, and another driver's `keep` is refused with `kept`. A `keep` that's granted stands, and is met. A standing request only ends by its own driver's `release`, or its granted request for that device, and no refusal changes any.
- `unmet` lists exactly the kept devices that aren't met, in the devices' order.
- No device's limit is above its rated one, and only `set_limit` changes any. If that's granted, `limit` reads the new one, and nothing else changes. Every rule here goes by the limits that stand at the time.
- `set_limit` is refused in exactly the cases under "Changing a limit", with those reasons and the device's name, and then changes nothing.
- Rehearsing a plan and writing it can't panic or overflow, as long as your `Chip` doesn't. Nor can `rate`, `start`, `stop`, `pin`, `unpin`, `release`, `limit` or `set_limit`, given a device of the same tree, and a limit from a hertz to a terahertz.
- Every call comes to an end, as long as your `Chip`'s do. That doesn't say how soon.

**Only tested.** The proofs would allow a driver that refused every request. These are left to the tests:
- **The search:** that it finds a rate whenever one can be planned, even at the very edge of the tolerance, and picks the best settings. Also that `out_of_reach` is true, that the right device is named, and that rates are in lowest terms.
- **The plan:** that it passes the rehearsal. Also where the other devices end up, that a running device's spare is found, and that a stopped device is parked when it can be, at no cost to the others.
- **Kept rates:** that a request is granted whenever the kept devices can be put right, that they end as near as they can, and that an unmet one is put right.
- **The tree:** that it holds what you described, and that a driver whose limits were set answers and writes just like one whose tree was built with them.
- **Panics:** that building a tree, `attach`, the search and the planning never panic or overflow. They all come before a call's first write.

The tests run random requests, keeps, pins, limits and failed locks on simulated chips that watch every write, including chips with the largest numbers that a tree allows, with switches in a row, and with multipliers that are off. They compare the pruned search with one that lists every setting. REVIEWS.md has cases that they missed.

`stet add` proves that the package's calls end, which takes about half a minute. Its counts of guards and loops don't take the claims into account.

## Speed
bench/main.stet times whole requests, on one core of a server, with registers that answer at once.

| Tree | Mean time |
|-|-:|
| The demo's processor: a multiplier and a divider | 6 µs |
| The demo's audio or UART: up to 30 billion settings | 60 µs |
| The demo's audio, with the display kept | 0.4 ms |
| Two 16-bit dividers, and a neighbor in the way whose spare is unlocked | 1 ms |
| 300 devices to park and bring back, running or stopped | 5 ms |
| The same, running and all kept | 7 ms |
| Two 16-bit dividers in a row | 13 ms |
| Two multipliers in a row, with predividers | 190 ms |
| A 16-bit predivider, and a 32-bit multiplier and divider | 450 ms |

Each further multiplier in a row multiplies the time by its number of settings, and each switch in a row by its number of inputs. Requests allocate memory.

Settings that a neighbor rules out are usually skipped all at once. In particular, if a pinned device blocks a switch on the route, the search only tries the settings that could give one of its spares the exact rate. If there are none, it refuses within milliseconds, and test/time_pinned.stet holds it to a second.

The known exception is a pinned device that shares a switch or a spare with a neighbor, or has two switches in a row. Parking or slowing that neighbor, or moving both switches, can happen to give the exact rate, and the search can't always tell in advance that it won't. The settings ahead of the switch are then tried one at a time, and with a wide tolerance on wide dividers, that can take minutes. Of 8,000 refusals on random chips that were built to provoke this, 19 were slow.

A neighbor's limit rules out the settings ahead of it in the same way, even behind a switch that has yet to move. So does a kept device whose shared spare would never be left at its rate. test/time_hemmed.sh holds about 2,000 such requests on random chips to a second each.

On the demo's chip, the slowest answer that hunts among kept rates and lowered limits found took 0.2 seconds, and test/time_kept.stet holds 40,000 random calls to a second each. On other chips, the settings that a kept device rules out are usually skipped too, but about one request in a thousand took over a second, on random chips with wide shared dividers. These are the known slow cases:
- **Its own dividers hang behind wide ones that it shares with the asker.** With a multiplier and two 16-bit dividers shared like that, some answers took half a minute, and a wide tolerance can take far longer.
- **It has two dividers of its own behind a shared multiplier, and the chip is large.** Take devices that each have a switch, a ÷1–8 and a ÷1–64, with one kept at exactly 48,000 Hz. Refusing another 100 MHz within 50% took 2 seconds with two devices, 28 with 100 and 82 with 300.
- **It could be met by luck on a shared spare.** If no running device is on that spare, and slowing it for the kept one's limit would give exactly its rate, the search can't tell in advance that this won't happen. One such refusal took 196 seconds.

## Where the tests are
- tests/ has worked examples, with a file for each topic.
- tests/random/ runs random calls on random chips, and tests/speed/ has requests that a plain search would take too long over.
- tests/helpers/ has the simulated chip, the slow model and the chips that tests share.
- clocktree.tests compares the search with the slow model. The other .tests files at the top test the module of their name.
- test/ has the scripts that hold requests to a second.
