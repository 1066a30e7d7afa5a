# Reviews

## 2027-01-07, at 5ab8403
Four bugs. None of them overclocks a running device, changes a pinned rate or leaves a running device without a source.

**Tried,** through a built caller and a separate model in exact fractions that replayed every write. The runs mixed requests, keeps, pins, limits, stops and failed locks.
- 540,000 requests on small chips, against a list of every setting. Many were repeated with one thing changed: a narrower tolerance, nothing kept, a kept device started, or a stopped device's limit lowered.
- 930,000 on chips with the largest numbers that a tree allows. Nothing overflowed.
- 225,000 on chips that are shaped like real ones, with buses, several multipliers and up to 12 devices. With rates kept, about one in a thousand took over 4 s.
- 510,000 on the demo's chip. The slowest took 0.05 s.

Below, the crystal is 24 MHz and devices are running, unless it says otherwise. "÷1–64 at 25" is a divider's range and its setting at `attach`.

### Bug 1: a request writes multipliers that have nothing to do with it, and can panic
| Part | Input | Setting |
|-|-|-|
| ref | crystal | ×16–200, band 400–1200 MHz. It's off: it holds 0, and reports no lock |
| mid | ref | ÷1–64 at 25 |
| video | mid | ×16–100 at 25, band 400–1200 MHz. It still reports a lock, as a sticky lock bit would |
| uart divider | crystal | ÷1–256 at 1 |
| uart | uart divider | limit 48 MHz |
| display | video | limit 1200 MHz, stopped |
| adc | crystal | limit 24 MHz, stopped |

`attach` accepts this chip. The uart then asks for exactly 12 MHz.
- **Right answer:** 12 MHz, by one write to its divider. That's what happens if the adc is running, or if video reports no lock. NOTES.md says that a stopped device never prevents a request, and README.md that a multiplier is only locked inside its band.
- **What it did:** it panicked with "a plan breaks a rule".
- If ref holds 200, it writes ref=200 and video=25 ahead of the divider. That tries to lock both at 4800 MHz, four times the top of their bands.
- If ref holds 25 and won't lock, the uart is refused with `no_lock` and ref's name.

### Bug 2: a neighbor's limit makes a refusal take three minutes, with nothing pinned or kept
| Part | Input | Setting |
|-|-|-|
| pre | crystal | ÷1–64 at 1 |
| pll | pre | ×16–1024 at 25, band 400–2400 MHz |
| post | pll | ÷1–32 at 1 |
| bus | post | ÷1–256 at 1 |
| slow | crystal | ÷750, fixed |
| switch | slow, bus | on slow |
| timer divider | switch | ÷1–65,536 at 1 |
| timer | timer divider | limit 24 MHz |
| watchdog | switch | limit 24 MHz |

The watchdog's limit is set to 32,768 Hz. The timer then asks for 9600 Hz within 1%.
- **Right answer:** `too_fast` and the watchdog's name, at once, since the bus can't go below 48 kHz. Without the lower limit, the request is granted in 0.1 ms. README.md's slow cases all need a pin or a keep.
- **What it did:** it gave that refusal after 178 s. With the demo's post of ÷1–8, it took 60 s.

### Bug 3: a kept device with no divider of its own makes a refusal take over two minutes
| Part | Input | Setting |
|-|-|-|
| pre | crystal | ÷1–64 at 1 |
| pll | pre | ×16–1024 at 25, band 400–2400 MHz |
| post | pll | ÷1–128 at 1 |
| system | crystal | ×16–1024 at 33, band 400–2400 MHz |
| system divider | system | ÷1–16 at 2 |
| memory | system divider | limit 400 MHz |
| bus switch | crystal, post | on post |
| bus | bus switch | ÷1–512 at 6 |
| timer | bus | limit 200 MHz |
| card switch | bus, system divider | on bus |
| card | card switch | limit 200 MHz |

The card is kept at 100 MHz within 1%. Another driver then asks for the timer at 1 MHz within 30%.
- **Right answer:** `kept` and the card's name, at once. With the system divider at 4, that same refusal takes 0.04 ms. The slow case that the ticket allows is a kept device whose own divider hangs behind wide shared ones, and this card has no divider.
- **What it did:** it gave that refusal after 139 s. With a bus of ÷1–256 and a tolerance of 10%, it took 48 s.

### Bug 4: a stopped device that isn't pinned or kept decides whether a request is granted
| Part | Input | Setting |
|-|-|-|
| crystal | | 48 MHz |
| pll | crystal | ×1–3 at 1, band 1 Hz–1000 MHz |
| idle switch | crystal, pll | on pll |
| cpu switch | pll, crystal | on pll |
| card switch | cpu switch, idle switch | on cpu switch |
| card | card switch | limit 248 MHz, stopped |
| idle | idle switch | limit 48 MHz, stopped |
| cpu | cpu switch | limit 248 MHz |

The card is kept at 48 MHz within 12.5%. Idle's limit is set to 47 MHz. Another driver then asks for the cpu at exactly 144 MHz.
- **Right answer:** the same as with idle's limit left alone, which is 144 MHz. NOTES.md says that such a device "never changes which settings are picked or where a running device ends up".
- **What it did:** it refused with `kept` and the card's name. With a tolerance of 70%, the cpu got 48 MHz where it otherwise gets 144 MHz.

This was seen once in the 540,000. Another line of NOTES.md has kept devices put right from what a stopped one's parking leaves, so it may be the first rule that should change.

### For the owner to decide
Each of these was tried, and all but the last are as README.md or NOTES.md describes.
- **Should another driver be able to block a thermal limit?** On the demo's chip, once the governor pins the cpu at 1200 MHz, a thermal driver can't lower its limit to 600 MHz, slow it or stop it. If the governor keeps it there instead, it can be stopped, but the limit is still refused, and the governor can start it again at 1200 MHz.
- **Should a limit of 0, or of over a terahertz, be refused?** Both panic at the call. The ticket says that a limit above the rated one is refused with `too_fast`.
- **Should a neighbor get its rate back after a failed lock?** The demo's cpu fails to lock at 1608 MHz, and then gets 1200 MHz again. The cache ends at 300 MHz and not its old 600, and nothing reports that.
- **Should stopping a kept device be able to get a request refused?** It can, since a shared divider is brought back past the limit of a stopped device, but not of a running one. Take a ×1–3 at 3, a switch between it and the crystal, and then two ÷1–3 at 2, which feed a running device and another that's kept at 18 MHz within 50%, with a limit of 23 MHz. A stopped device on the multiplier itself asks for 24 MHz. It's granted if the kept one is running, and refused with `kept` if that's stopped.
- **Should a `Device` from another tree be refused?** It's taken for the device in the same position. Stopping another tree's first device stopped the demo's cpu.
- **Is it fine that the order of two dividers matters so much?** Behind a multiplier, a 32-bit divider and then a ÷1–8 take 6 s to find 7 Hz. The other way round, it's 0.02 ms.

One try each at the two slow cases that README.md names was answered within 2 ms, so they weren't reproduced.
