# clocktree
Inside a chip, one crystal feeds a tree of multipliers, dividers and switches, which gives each device its clock. Changing one device's clock can easily overclock another, or cut it off.

This Stet package makes those changes for your drivers. You describe the tree once, and then a driver asks for a frequency and a tolerance. The package finds the settings, and writes the registers in an order that's safe for the other devices. The driver gets the exact rate that was achieved, or the name of the device that prevented it.

## Asking for a rate
Add this folder to your program with `stet add DIR local/clocktree`. That proves that the package's calls end, which takes about half a minute. Its counts of guards and loops don't take the claims into account.

Then provide the `Chip` port, which reaches the registers. This program prints the two lines that are in its comments.

```stet
import local/clocktree { Band, Chip, Clocks, Ratios, Register, Tree }

const mhz = 1_000_000

// A stand-in for the hardware.
type Registers { values: List<u32> }

Registers is Chip {
  fn read(self, register: Register) -> u32 { @values[register] }
  fn write(edit self, register: Register, value: u32) { @values[register] = value }
  fn wait_for_lock(self, _register: Register) -> Bool { true }
}

fn main() {
  // Each part has a name, a register and its input.
  var tree = Tree(24 * mhz)
  band = Band { lowest: 400 * mhz, highest: 1200 * mhz }
  pll = tree.add_multiplier("pll", 0, tree.crystal(), Ratios { lowest: 16, highest: 50 }, band)
  source = tree.add_switch("switch", 1, [tree.crystal(), pll])
  divider = tree.add_divider("divider", 2, source, Ratios { lowest: 1, highest: 16 })
  card = tree.add_device("card", 3, divider, limit: 208 * mhz)
  camera = tree.add_device("camera", 4, source, limit: 1200 * mhz)

  with Chip = Registers { values: [25, 1, 6, 1, 1] } {
    var clocks = Clocks.attach(tree)

    // The first argument names the driver that asks. The tolerance is in parts per million.
    rate = clocks.set_rate("disk", card, 107 * mhz, tolerance: 5000)
    Console.print("{rate}")  // 106,909,090 10/11 Hz

    // Once the card is pinned, no other driver can change its rate.
    _ = clocks.pin("disk", card)
    _ = clocks.set_rate("video", camera, 720 * mhz, tolerance: 0) catch refusal {
      Console.print("{refusal}")  // card has a pinned rate
    }
  }
}
```

For a larger chip, run `stet build demo/main.stet -o tmp/demo && tmp/demo`, which prints each write.

| Call | What it does |
|-|-|
| `Clocks.attach(tree)` | Reads the registers, and takes over the chip as it is. |
| `set_rate(driver, device, target, tolerance)` | Retunes the chip, and returns the device's exact rate. |
| `pin(driver, device)`, `unpin(driver, device)` | Holds a device at exactly its present rate, and lets it go. Only that driver's own request for it can change the rate. |
| `keep(driver, device, target, tolerance)`, `release(driver, device)` | Makes a request that goes on standing, and ends it. Releasing writes nothing. |
| `unmet()` | Lists the kept devices that aren't getting what was asked for. |
| `set_limit(device, limit)` | Changes the fastest that a device may be clocked. |
| `start(device)`, `stop(driver, device)` | Opens or closes a device's gate. |
| `rate(device)`, `limit(device)`, `is_running(device)`, `find_device(name)` | Answer without touching the chip. |

A call that's refused fails with a `Refusal`, which has a `reason` and a `name`.

| Reason | Who is named |
|-|-|
| `out_of_reach` | The device that was asked about, since no settings give the rate. |
| `too_fast` | A device that would go above its limit, or whose limit would go above its rated one. |
| `no_source` | A running or pinned device that would have no working clock, or a stopped one that has none to start or pin. |
| `pinned` | A device whose pinned rate would change, even for a moment. |
| `kept` | A kept device that would end up unmet, or that already has another keeper. |
| `no_lock` | A multiplier that failed to lock. This is the only refusal that comes after any writes. |
| `bad_setting` | A part whose register was out of range at `attach`. |

## What a request does
A device's **route** is the chain of parts from the crystal to that device. A request picks a route, and a setting for each part on it. It prefers settings that avoid a multiplier whose last lock failed, then those that disturb the fewest other running devices, then those nearest the target, and then those that relock the fewest multipliers.

Other devices may share those parts. If a write would make one too fast, its dividers are raised first. If that isn't enough, or its multiplier is about to lose its lock, the device is **parked**: a switch on its route is moved to another input for a while. That other input is its **spare**. A spare that's too fast is slowed, along with any devices that run on it. A stopped device is parked too where that upsets nobody, so that it can still be started if a lock fails.

Afterward, each part is brought back toward its old rate, without any search for the neighbors' best settings. So **a rate that isn't pinned or kept may change,** up to its device's limit. If a multiplier fails to lock, the writes stop there, and the parked devices stay on their spares.

A spare is never prepared, other than by slowing it for a device's limit. So a request is refused if it would take first locking another multiplier, tuning a spare to a pinned rate, or moving several switches to make one spare. You can retune the device that's named yourself, and ask again.

### Keeping a rate
A plain request is forgotten once it's granted, and a pin allows no change at all. `keep` lies between the two. A kept device may be parked or slowed during another request, but it has to end up **met**, which means within its tolerance and its limit, whether it's running or stopped.

A device has one keeper. The keeper's own request, once granted, replaces the standing one if it's a keep, and ends it if it's plain.

Only a kept device's **own parts** are retuned to put it right. Those are the dividers and switches that can feed it and no other device. No multiplier or shared part is retuned for it, and nor is a divider ahead of a multiplier that it stays on. A request that would need that is refused. A failed lock can leave a kept device unmet, so look at `unmet()` after a `no_lock`.

### Changing a limit
The limit that the tree gives a device is its **rated** one. Any driver may set a lower one, as for a hot chip, and raise it again. `set_limit` retunes nothing, and it's refused in three cases.
- A limit above the rated one is refused with `too_fast`.
- A limit below a running device's rate is refused with `too_fast`, so slow or stop the device first. If tasks share the `Clocks`, make both calls in one edit, so that no request gets between them.
- A limit below a stopped device's rate is refused with `kept`, if that device is kept and met.

## What it expects of a chip
- Each part has a register of its own, which holds the plain factor, divisor or input position. Each device has a gate that holds 0 or 1. Your `Chip` can map these to real bit fields.
- Dividers and switches change without a glitch.
- A multiplier loses its lock when its register is written, or that of any part that feeds it. Otherwise it stays locked.
- Nothing else writes these registers. Tasks that share a `Clocks` hold it in a shared type, as tests/concurrent_drivers.tests does.

## What is proved, and what is only tested
The proofs are about the driver's record of the chip, and its calls to `Chip`. They take it that the chip behaves as described above.

**These rules are checked on every request.** Before its first write, a request rehearses its whole plan on a copy of the record. If the plan would break a rule, the call panics with nothing written. It's proved that no plan skips this check, and that the rules follow from it.
- After each write, every running device has a working clock within its limit.
- After each write, every pinned device has a working clock, at the rate that it had. Only the rate of the device that's being retuned may change, and only if no other driver has pinned it.
- A multiplier is only written when its input is working, and with a factor that puts it inside its band.
- A request that's granted leaves its device with a working clock, within the tolerance and its limit.
- A kept device that was met is still met at the end, unless a lock fails, or its keeper's own request replaces the standing one.

**These are proved.**
- No other call changes a rate, takes a running device above its limit, or takes a kept device from met to unmet.
- Each rate that a call returns is exactly the one that the record gives.
- The record follows the chip. `attach` writes nothing, and records what the chip answered, except for a lock on a multiplier whose input isn't working. After that, the record has the last value written to each register, and a write unlocks exactly the multipliers that its part feeds, including itself.
- Each write to a multiplier is followed by a wait. If it fails to lock, it's recorded as not working, nothing more is written, and `set_rate` fails with `no_lock`. Any other refusal by `set_rate` has written nothing.
- `start` succeeds exactly when the device's clock is working and within its limit, and `stop` exactly when no other driver has pinned it. Each then writes just that device's gate.
- `pin` and `unpin` add or drop just that driver's pin on that device, and no other call changes any pin.
- Another driver's `keep` of a kept device is refused with `kept`. A granted `keep` stands until its own driver releases it, or is granted another request for that device. `unmet` lists exactly the kept devices that aren't met, in the order that they were added.
- Only `set_limit` changes a limit, and none is ever above its rated one. It's refused in exactly the three cases above, with the device's name, and then changes nothing. Otherwise it changes just that limit.
- Rehearsing a plan and writing it can't panic or overflow, as long as your `Chip` doesn't. Nor can `rate`, `start`, `stop`, `pin`, `unpin`, `release`, `limit` or `set_limit`, given a device of the same tree, and a limit from a hertz to a terahertz.
- Every call comes to an end, as long as your `Chip`'s do. That doesn't say how soon.

**These are only tested,** by examples and by random calls on simulated chips that watch every write. The proofs alone would allow a driver that refused every request.
- A request is granted whenever it can be planned, and gets the best settings, with its rate in lowest terms.
- A refusal has the right reason and name, and `keep` passes on the one that `set_rate` gives.
- Each plan passes its rehearsal, parks the devices that it should, and leaves the neighbors and the kept devices where they belong.
- The tree holds what you described, and a limit that was set counts just like one that the tree was built with.
- Building a tree, `attach`, the search and the planning never panic or overflow. They all come before a call's first write.

## Speed
bench/main.stet times whole requests, on one core of a server, with registers that answer at once. Requests allocate memory.

| Tree | Mean time |
|-|-:|
| The demo's processor: a multiplier and a divider | 6 µs |
| The demo's audio or UART: up to 30 billion settings | 60 µs |
| The demo's audio, with the display kept | 0.4 ms |
| 300 devices to park and bring back | 3 to 7 ms |
| Two 16-bit dividers in a row | 12 ms |
| Two multipliers in a row, with predividers | 220 ms |
| A 16-bit predivider, and a 32-bit multiplier and divider | 350 ms |

Each further multiplier in a row multiplies the time by its number of settings, and each switch in a row by its number of inputs.

On the demo's chip, every answer comes within a second, whatever is kept and whatever the limits. The slowest that's been found took 0.2 seconds. On other chips, a refusal also comes within a second if a pinned device blocks a switch and has no exact spare, if a route can't get under a neighbor's limit, or if a kept device's shared spare would never be left at its rate. All of this is only tested.

With rates kept, about one request in a thousand took over a second, on random chips with wide shared dividers. These are the known slow cases.

| Slow case | Measured time |
|-|-|
| A pinned device shares a switch or a spare with a neighbor, or has two switches in a row, so parking might give its exact rate by luck. | Minutes, with a wide tolerance on wide dividers. Of 8,000 refusals on chips built to provoke it, 19 were slow. |
| A kept device's spare is shared but idle, and slowing it for that device's limit would give exactly its rate. | 196 s for one refusal. |
| A kept device's own dividers hang behind a multiplier and two 16-bit dividers that it shares with the asker. | 30 s, and far longer with a wide tolerance. |
| Devices on one multiplier each have a switch, a ÷1–8 and a ÷1–64. One is kept at exactly 48,000 Hz, and another asks for 100 MHz within 50%. | 2 s with two devices, 28 s with 100 and 82 s with 300. A later run took about three times as long. |

NOTES.md has the finer rules, and AGENTS.md says where the code and the tests are.
