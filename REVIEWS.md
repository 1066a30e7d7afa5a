# Reviews
Bugs 1, 2, 3, 5 and 6 have been fixed. Bug 4 and the questions for the owner are settled as built, and NOTES.md has them as rules. Bug 7 stands, and README.md gives it as a limit.

## 2027-01-07, at 5ab8403
Four bugs. None of them overclocks a running device, changes a pinned rate or leaves a running device without a source.

**Tried,** through a built caller and a separate model in exact fractions that replayed every write. The runs mixed requests, keeps, pins, limits, stops and failed locks.
- 540,000 requests on small chips, against a list of every setting. Many were repeated with one thing changed: a narrower tolerance, nothing kept, a kept device started, or a stopped device's limit lowered.
- 930,000 on chips with the largest numbers that a tree allows. Nothing overflowed.
- 225,000 on chips that are shaped like real ones, with buses, several multipliers and up to 12 devices. With rates kept, about one in a thousand took over 4 s.
- 510,000 on the demo's chip. The slowest took 0.05 s.

Below, the crystal is 24 MHz and devices are running, unless it says otherwise. "÷1–64 at 25" is a divider's range and its setting at `attach`.

### Bug 1: a request writes multipliers that have nothing to do with it, and can panic
| Part | Input | Setting |
|-|-|-|
| ref | crystal | ×16–200, band 400–1200 MHz. It's off: it holds 0, and reports no lock |
| mid | ref | ÷1–64 at 25 |
| video | mid | ×16–100 at 25, band 400–1200 MHz. It still reports a lock, as a sticky lock bit would |
| uart divider | crystal | ÷1–256 at 1 |
| uart | uart divider | limit 48 MHz |
| display | video | limit 1200 MHz, stopped |
| adc | crystal | limit 24 MHz, stopped |

`attach` accepts this chip. The uart then asks for exactly 12 MHz.
- **Right answer:** 12 MHz, by one write to its divider. That's what happens if the adc is running, or if video reports no lock. NOTES.md says that a stopped device never prevents a request, and README.md that a multiplier is only locked inside its band.
- **What it did:** it panicked with "a plan breaks a rule".
- If ref holds 200, it writes ref=200 and video=25 ahead of the divider. That tries to lock both at 4800 MHz, four times the top of their bands.
- If ref holds 25 and won't lock, the uart is refused with `no_lock` and ref's name.

### Bug 2: a neighbor's limit makes a refusal take three minutes, with nothing pinned or kept
| Part | Input | Setting |
|-|-|-|
| pre | crystal | ÷1–64 at 1 |
| pll | pre | ×16–1024 at 25, band 400–2400 MHz |
| post | pll | ÷1–32 at 1 |
| bus | post | ÷1–256 at 1 |
| slow | crystal | ÷750, fixed |
| switch | slow, bus | on slow |
| timer divider | switch | ÷1–65,536 at 1 |
| timer | timer divider | limit 24 MHz |
| watchdog | switch | limit 24 MHz |

The watchdog's limit is set to 32,768 Hz. The timer then asks for 9600 Hz within 1%.
- **Right answer:** `too_fast` and the watchdog's name, at once, since the bus can't go below 48 kHz. Without the lower limit, the request is granted in 0.1 ms. README.md's slow cases all need a pin or a keep.
- **What it did:** it gave that refusal after 178 s. With the demo's post of ÷1–8, it took 60 s.

### Bug 3: a kept device with no divider of its own makes a refusal take over two minutes
| Part | Input | Setting |
|-|-|-|
| pre | crystal | ÷1–64 at 1 |
| pll | pre | ×16–1024 at 25, band 400–2400 MHz |
| post | pll | ÷1–128 at 1 |
| system | crystal | ×16–1024 at 33, band 400–2400 MHz |
| system divider | system | ÷1–16 at 2 |
| memory | system divider | limit 400 MHz |
| bus switch | crystal, post | on post |
| bus | bus switch | ÷1–512 at 6 |
| timer | bus | limit 200 MHz |
| card switch | bus, system divider | on bus |
| card | card switch | limit 200 MHz |

The card is kept at 100 MHz within 1%. Another driver then asks for the timer at 1 MHz within 30%.
- **Right answer:** `kept` and the card's name, at once. With the system divider at 4, that same refusal takes 0.04 ms. The slow case that the ticket allows is a kept device whose own divider hangs behind wide shared ones, and this card has no divider.
- **What it did:** it gave that refusal after 139 s. With a bus of ÷1–256 and a tolerance of 10%, it took 48 s.

### Bug 4: a stopped device that isn't pinned or kept decides whether a request is granted
| Part | Input | Setting |
|-|-|-|
| crystal | | 48 MHz |
| pll | crystal | ×1–3 at 1, band 1 Hz–1000 MHz |
| idle switch | crystal, pll | on pll |
| cpu switch | pll, crystal | on pll |
| card switch | cpu switch, idle switch | on cpu switch |
| card | card switch | limit 248 MHz, stopped |
| idle | idle switch | limit 48 MHz, stopped |
| cpu | cpu switch | limit 248 MHz |

The card is kept at 48 MHz within 12.5%. Idle's limit is set to 47 MHz. Another driver then asks for the cpu at exactly 144 MHz.
- **Right answer:** the same as with idle's limit left alone, which is 144 MHz. NOTES.md says that such a device "never changes which settings are picked or where a running device ends up".
- **What it did:** it refused with `kept` and the card's name. With a tolerance of 70%, the cpu got 48 MHz where it otherwise gets 144 MHz.

This was seen once in the 540,000. Another line of NOTES.md has kept devices put right from what a stopped one's parking leaves, so it may be the first rule that should change.

### For the owner to decide
Each of these was tried, and all but the last are as README.md or NOTES.md describes.
- **Should another driver be able to block a thermal limit?** On the demo's chip, once the governor pins the cpu at 1200 MHz, a thermal driver can't lower its limit to 600 MHz, slow it or stop it. If the governor keeps it there instead, it can be stopped, but the limit is still refused, and the governor can start it again at 1200 MHz.
- **Should a limit of 0, or of over a terahertz, be refused?** Both panic at the call. The ticket says that a limit above the rated one is refused with `too_fast`.
- **Should a neighbor get its rate back after a failed lock?** The demo's cpu fails to lock at 1608 MHz, and then gets 1200 MHz again. The cache ends at 300 MHz and not its old 600, and nothing reports that.
- **Should stopping a kept device be able to get a request refused?** It can, since a shared divider is brought back past the limit of a stopped device, but not of a running one. Take a ×1–3 at 3, a switch between it and the crystal, and then two ÷1–3 at 2, which feed a running device and another that's kept at 18 MHz within 50%, with a limit of 23 MHz. A stopped device on the multiplier itself asks for 24 MHz. It's granted if the kept one is running, and refused with `kept` if that's stopped.
- **Should a `Device` from another tree be refused?** It's taken for the device in the same position. Stopping another tree's first device stopped the demo's cpu.
- **Is it fine that the order of two dividers matters so much?** Behind a multiplier, a 32-bit divider and then a ÷1–8 take 6 s to find 7 Hz. The other way round, it's 0.02 ms.

One try each at the two slow cases that README.md names was answered within 2 ms, so they weren't reproduced.

## 2027-01-07, at 21f180b
Three more bugs, numbered on from the review above, whose code this still is. None of them overclocks a running device, changes a pinned rate or leaves a running device without a source. Two break rule 7 in NOTES.md.

**Tried,** through a built caller and a separate model in exact fractions. The last review looked at which settings are picked, so this one looked at the order of the writes, and at larger chips.
- 51,000 refusals on small chips, against a search of up to 600 states for any safe order of writes. It found one for 119. Those that I read needed several switch moves or a tuned spare, as README.md allows.
- 7.5 million requests on small chips with nested switches and multipliers in a row. After each failed lock, the model looked for a spare that a stopped device could have had. In 4.3 million, it also checked that kept devices were put right, as near as their own parts allow. Nothing panicked, and no multiplier was locked outside its band.
- 6 million on chips like real ones, with up to 120 devices. With nothing kept, none took 4 s, with or without pins. With rates kept, 50 of 21,000 did.
- README.md's first example, from a new project through `stet add`. It prints what it says.

The crystal is 24 MHz, bands are 400–2400 MHz, and devices are running and are added in the order shown, unless it says otherwise.

### Bug 5: a device is parked on the multiplier that's about to be relocked, though it has the crystal as a spare
| Part | Input | Setting |
|-|-|-|
| pll | crystal | ×16–100 at 25 |
| cpu switch | crystal, pll | on pll |
| ref | cpu switch | ÷1–64 at 25 |
| io pll | ref | ×16–100 at 20 |
| bypass | crystal, io pll | on io pll |
| card switch | bypass, pll | on bypass |
| card divider | card switch | ÷1–64 at 10 |
| cpu | cpu switch | limit 1200 MHz |
| card | card divider | limit 100 MHz |

The cpu asks for exactly 1200 MHz.
- **Right answer:** 1200 MHz. One write, of the bypass to the crystal, parks the card, so this is none of README.md's cases of a spare that has to be prepared. It's granted that way if the card is added before the cpu, or if the card switch has no input from pll.
- **What it did:** it refused with `no_source` and the card's name. So it did for 408 and 792 MHz.

With the card stopped, the cpu asks the same, and pll fails to lock.
- **Right answer:** `no_lock`, with the card at 2.4 MHz on the crystal and able to start (rule 7). That's what happens if the card switch has no input from pll.
- **What it did:** it moved the card switch onto pll, parked the cpu, and wrote pll. The card had no clock, and `start` was refused with `no_source`. The order of the devices makes no difference to this.

### Bug 6: a stopped device's spare is sped up again before the lock, so it can't be started if that fails
| Part | Input | Setting |
|-|-|-|
| ref | crystal | ÷1–2 at 1 |
| pre | ref | ÷1–2 at 2 |
| pll | pre | ×16–50 at 50 |
| cpu switch | crystal, pll | on pll |
| far switch | crystal, pll | on pll |
| adc divider | far switch | ÷1–64 at 60 |
| near switch | adc divider, pre | on adc divider |
| cpu | cpu switch | limit 1200 MHz |
| adc | near switch | limit 12 MHz, stopped |

The cpu asks for exactly 1200 MHz, and pll fails to lock.
- **Right answer:** `no_lock`, with the adc at 400 kHz on the crystal and able to start (rule 7). The far switch feeds nobody else. That's where the adc ends if it's running, or if ref is fixed at 1.
- **What it did:** it parked the cpu, moved the near switch onto pre, and wrote ref=2, pre=1, pre=2, ref=1, pre=1 and pll=50. The adc was left at 24 MHz, and `start` was refused with `too_fast`.

### Bug 7: one kept device with two small dividers of its own makes a refusal take minutes on a large chip
| Part | Input | Setting |
|-|-|-|
| pre | crystal | ÷1–64 at 1 |
| pll | pre | ×16–1024 at 25 |
| post | pll | ÷1–32 at 25 |
| each device's switch | crystal, post | on post |
| its first divider | its switch | ÷1–8 at 2 |
| its second divider | its first | ÷1–64 at 6 |
| each of 300 devices | its second divider | limit 200 MHz |

The second device is kept at exactly 48,000 Hz, which is granted. Another driver then asks for the first at 100 MHz within 50%.
- **Right answer:** `kept` and the second device's name, within seconds. If it's kept at 44,100 Hz instead, that same refusal takes 0.3 ms. README.md gives 7 ms for 300 kept devices, and its slow case needs wide shared dividers, where the widest here is ÷1–64.
- **What it did:** it gave that refusal after 146 s, or after 49 s for a tolerance of 10%. With 100 devices and 50%, it took 50 s, and with two, 2.6 s.

### For the owner to decide
Each of these was tried, and README.md or NOTES.md allows it.
- **Should the order in which devices are added decide a request?** Take a cpu on a switch between the crystal and a multiplier, and a card on a switch between the cpu's switch and that multiplier, both set to the multiplier. A relock for the cpu is granted if the cpu was added first. If the card was, it's refused with `no_source` as two switch moves away, though one of them is the cpu's own parking. If both are stopped and the lock fails, the card is left with no clock.
- **Should a spare's own devices stay slowed for good?** A uart runs at 24 MHz on one ÷1–8 from the crystal, and a timer at 3 MHz on another. An adc with a limit of 3 MHz is on a switch between the two, set to the timer's. The timer asks for 6 MHz, and the uart drops to 3 MHz, though they share no part. It stays there when the timer goes back to 3 MHz.
- **Should a debug output that's never used weaken a keep?** A divider stops being a device's own as soon as any switch could pass it to another device. Take the demo's cpu and cache alone, with a ×16–100, and keep the cache at 600 MHz within 35%. Add a stopped output whose switch is on the crystal, but could select the cache's divider. The cpu asks for 408, 1200, 1608, 1800, 816, 1008 and 1500 MHz, each within 1%. At 1200 MHz the cache gets 400 MHz and not 600, and the last request is refused with `kept`, where it's otherwise granted.
- **Should `wait_for_lock` be able to sleep?** A `Chip` that polls in a busy loop works, but one that calls `tasks.sleep` between polls doesn't compile.
- **Is 2^62 enough for a microcontroller's timer?** A ÷1–63, a multiplier, then ÷1–128, ÷1–512, ÷1–512, ÷1–16 and two 16-bit dividers is refused with `too_fine`.
