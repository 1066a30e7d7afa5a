# Notes

## Rules that must always hold
1. My running device is never clocked above its limit, even between two register writes.
2. A device that I've pinned always has a working clock, and only my own request for it changes its rate.
3. My running device always has a working source, while a multiplier locks and after one has failed to.
4. The rate that I'm told is exactly the one that the chip gives, and is within my tolerance.
5. If a device prevents my request, I'm told its name, and no register has been written.
6. I'm never told that a rate is out of reach when some settings give it.
7. If a multiplier fails to lock, I can still start my stopped device, so long as it had a spare that upset nobody.
8. While my request stands, no call takes my device from met to unmet, unless a multiplier fails to lock in it.
9. A kept device is listed as unmet exactly when it isn't getting what I asked for.
10. Putting a kept device right never takes a running device above its limit or off a working source, and never changes a pinned rate.
11. Setting a limit changes no register, rate, pin or standing request, and no other device's limit.
12. My device's limit is the last one that was granted, and is never above its rated one.
13. Every other call is answered just as if the tree had been built with the limits that now stand.
14. On any chip that's accepted, no request panics, or locks a multiplier outside its band.

## Other rules
- A neighbor's rate may change, within its limit, if nobody has pinned or kept it.
- A pin holds between any two writes. So a device that another driver has pinned is only parked on a source of exactly the same rate, and otherwise it prevents the request.
- A driver's own pin gives way only when it retunes that same device, and then holds whatever rate the device ends up with. After a failed lock, that's the parked rate. Its pins on other devices hold against it too.
- Before a multiplier loses its lock, each stopped device that depends on it, and could have been started, is parked on a working spare within its limit. That includes the device that asks. It's left where it is if it has no spare, or if parking it would change the rate of a running or pinned device. After a good lock it's brought back like any parked neighbor.
- While a lock can still fail, a stopped device that doesn't depend on the multiplier is kept within its limit in the same way.
- Each lock counts afresh. A stopped device that had no spare for an earlier one, or was parked on one that didn't last, is tried again on every spare that it had at the start.
- A spare isn't slowed for a stopped device if that would cost another multiplier its lock, even an idle one, since the relock could fail and spoil the request.
- A stopped device that isn't pinned or kept never prevents a request, and never changes which settings are picked or where a running device ends up. So a request may still leave it with no clock or one that's too fast, and `start` is refused until it's retuned. The one exception is that saving a stopped device for a lock comes first (rule 7). Kept devices are put right from what its parking leaves, even if that costs one its spare, changes the settings or gets a request refused with `kept`.
- If no settings give the rate, the device that was asked about is named. If a multiplier fails to lock, it's that multiplier.
- A device is named for its own limit if every rate that's in reach and within the tolerance is above that.
- Otherwise the one that's named is in the way of the settings that would have been picked. If several are, it's the first that would have to be stopped or unpinned. One that could be parked or slowed but for another device isn't named, if that other is in the way too.
- A running device that asks for a relock needs a spare too. If it has none, it's named, and its driver can stop it first.
- So does a stopped device that its own driver has pinned. If it has none, it's named with `no_source`, ahead of any other device that's in the way, and its driver can unpin it first. The spare has to be within its limit, unless its rate is already above that.
- No spare is prepared, other than by slowing it for a device's limit. So a processor whose only spare is a multiplier that's off, or is two switch moves away, prevents a relock.
- A device that's been parked keeps the spares that it had at the start. If a later write spoils the one that it's on, it's moved to another.
- No divider is raised for a device if that would unlock a multiplier that's in use, even if that one's devices could be parked.
- Running devices are parked in the order that they were added, and stopped ones after them, and that can decide a request. A spare that only works once another device has been parked is two switch moves away, unless that other is running and is parked first.
- A search never gives up on a rate that's possible, even if that's only by luck, as when a spare that's slowed or switched for a neighbor happens to give a pinned rate.
- Where a pinned device blocks a switch and no spare gives its exact rate, the refusal comes in under a second, unless the search can't rule out such luck in advance. It can then take minutes.
- A refusal also comes in under a second where a route can't get under a neighbor's limit, or where a kept device's shared spare would never be left at its rate. README.md gives the refusals that can still take minutes.
- Nothing is written after a failed lock. A neighbor that was left parked, and isn't kept, isn't brought back to its earlier rate until its driver asks, since its spare is from then on just its source. It moves when a request moves its switch, and that may be a request for another device, such as one that shares the switch. The old rate that it's then brought back toward is the parked one.
- `no_lock` can name a multiplier off the device's route, which lost its lock along the way. The device may then have its new rate already, and `rate` tells.
- A neighbor stays on its spare if going back isn't safe, and the spare may then stay slowed. It also stays if the spare gives exactly its old rate, unless that keeps one of the spare's own running devices from its old rate.
- A device has one keeper. Another driver's keep is refused with `kept`, ahead of any other reason. The keeper's own request, once granted, replaces the standing one if it's a keep, and ends it if it's plain. No refusal changes a standing request.
- Every other request, even for the same device, has to end with each kept device that was met still met, whether it's running or stopped. In between, it may be parked or slowed.
- A request is granted if any settings that are safe let the kept devices be put right by their own parts, from the working sources that the request leaves. Those settings are ranked as usual.
- A kept neighbor whose rate changes, even for a moment, ends as near to its target as its own parts and its limit allow. A met one that isn't disturbed is left as it is.
- Other than for a second keeper, `kept` is only the reason if the request would be granted with nothing kept. The standing requests are counted in by the devices' order, and the first that makes it impossible is named.
- If a stopped device's parking would cost a kept one its rate, it's still parked for the lock, but then gives way, and may end up too fast to start.
- Putting a device right never relocks a multiplier. An idle one that only that device can use may lose its lock, and stays unlocked until a request needs it.
- An unmet device prevents no request, and has no say in the settings. Each request that's granted for another device puts it right, if it isn't pinned and its own parts can meet it.
- Another driver's request for an unmet device gets the rate that it asked for (rule 4), and doesn't put the device right.
- If an unmet device's own parts can't meet it, and a request changes its rate, it ends as near to its target as they allow. Otherwise it's left as it is.
- A shared part is brought back toward its old rate even if staying would suit a kept device, which is put right from there. If it can't be, those settings aren't used. A stopped device's limit doesn't hold a shared part back, so stopping a kept device can get a request refused.
- Any driver may lower a device's limit, or raise it as far as the rated one, which the tree gave it. A higher one is refused with `too_fast` and the device's name, ahead of `kept`. Setting the limit that it already has is granted.
- A running device's limit can't be set below the rate that it has. That's refused with `too_fast` and the device's name. So if another driver's pin or keep prevents slowing or stopping it, the limit can't be lowered.
- Nor can a stopped device's, if it's kept and met. That's refused with `kept` and the device's name, whoever asks, and even if a slower rate would meet it.
- A stopped device's limit may be set below its pinned rate. It keeps its clock and its rate, but can't be started until it's retuned or its limit is raised.
- Raising a limit speeds nothing up, though it makes a stopped, kept device met if only the limit stood in the way.
- An unmet device's limit may be set below all that its keeper would accept. The request still stands, and stays unmet at least until the limit is raised.
- On the demo's chip, whatever is kept and whatever the limits, each answer comes in under a second.
- A multiplier that `attach` finds locked outside its band can be used as it is, until it has to be relocked.
- One that reports a lock while its input isn't working counts as off, and is left alone until a request needs it.
- `attach` refuses a chip on which a running device is already too fast, or has no working source.
- Targets and limits are whole hertz, from 1 to a terahertz, and any other panics at the call. A tree refuses a part whose rate could need a numerator or a denominator over 2^62, and a name or a register that's used twice.
- A `Device` from another tree is taken for the one in the same position.
- A `Chip` can't sleep, so `wait_for_lock` has to poll in a busy loop.
