# Notes

## Rules that must always hold
1. My running device is never clocked above its limit, even between two register writes.
2. A device that I've pinned always has a working clock, and only my own request for it changes its rate.
3. My running device always has a working source, while a multiplier locks and after one has failed to.
4. The rate that I'm told is exactly the one that the chip gives, and is within my tolerance.
5. If a device prevents my request, I'm told its name, and no register has been written.
6. I'm never told that a rate is out of reach when some settings give it.
7. If a multiplier fails to lock, I can still start my stopped device, so long as it had a spare that upset nobody.
8. While my request stands, no call takes my device from met to unmet, unless a multiplier fails to lock in it.
9. A kept device is listed as unmet exactly when it isn't getting what I asked for.
10. Putting a kept device right never takes a running device above its limit or off a working source, and never changes a pinned rate.
11. Setting a limit changes no register, rate, pin or standing request, and no other device's limit.
12. My device's limit is the last one that was granted, and is never above its rated one.
13. Every other call is answered just as if the tree had been built with the limits that now stand.
14. On any chip that's accepted, no request panics, or locks a multiplier outside its band.

## Other rules
README.md gives the main ones, and says what a route, a spare and parking are.

### Pins and parking
- A pin holds between any two writes, so another driver's pinned device is only parked on a spare of exactly its rate. A driver's own pin gives way only when it retunes that same device, and then holds whatever rate that ends up with, even a parked one after a failed lock.
- A device that asks for a relock needs a spare too, if it's running, or is stopped and pinned by the driver that asks. Otherwise it's named with `no_source`, and its driver can stop or unpin it first. The stopped one is named ahead of any other device, and its spare has to be within its limit, unless its rate is already above that.
- Running devices are parked in the order that they were added, and stopped ones after them, and that can decide a request. A spare that only works once another device has been parked is two switch moves away, unless that other is running and is parked first.
- If a later write spoils the spare that a device is parked on, it's moved to another that it had at the start.
- No divider is raised for a device if that would unlock a multiplier that's in use, even if that one's devices could be parked.
- The search finds a rate even if it's only possible by luck, as when a spare that's slowed or switched for a neighbor happens to give a pinned rate.
- A neighbor stays on its spare if going back isn't safe, and the spare may then stay slowed. It also stays if the spare gives exactly its old rate, unless that keeps one of the spare's own running devices from its old rate.
- After a failed lock, a parked neighbor's spare is just its source. Unless it's kept, it doesn't get its earlier rate back until its driver asks. Any request that moves its switch moves it too, and brings it back toward the parked rate.

### Stopped devices
- Before each lock, a stopped device that could have been started, even the one that asks, is parked or slowed so that a failure would leave it a working clock within its limit. Each lock counts afresh, with every spare that it had at the start. After a good lock it's brought back like any neighbor. It's left where it is if it has no spare, or if that would change a running or pinned device's rate, or unlock another multiplier, even an idle one.
- Unless it's pinned or kept, a stopped device never prevents a request, and never changes which settings are picked or where a running device ends up. So it may be left with no clock or one that's too fast, and `start` is then refused until it's retuned. The one exception is that saving it for a lock comes first (rule 7). Kept devices are put right from what its parking leaves, even if that costs one its spare, changes the settings or gets a request refused with `kept`. Where its parking would cost a kept device its rate, it's still parked for the lock, but then gives way, and may end up too fast to start.

### Who is named
- A device is named for its own limit if every rate that's in reach and within the tolerance is above that. Otherwise the one that's named is in the way of the settings that would have been picked. If several are, it's the first that would have to be stopped or unpinned. One that could be parked or slowed but for another device isn't named, if that other is in the way too.
- A second keeper is refused with `kept` ahead of any other reason. For any other request, `kept` is only the reason if it would be granted with nothing kept. The standing requests are then counted in by the devices' order, and the first that makes it impossible is named.
- `no_lock` can name a multiplier off the device's route, which lost its lock along the way. The device may then have its new rate already, and `rate` tells.

### Kept rates
- A request is granted if any safe settings let the kept devices be put right by their own parts, from the working sources that the request leaves. Those settings are ranked as usual. Another driver's request for a met device has to stay within the keeper's tolerance, and no refusal changes a standing request.
- A kept neighbor whose rate changes, even for a moment, ends as near to its target as its own parts and its limit allow. One that isn't disturbed is left as it is, unless it's unmet and can be met.
- An unmet device prevents no request, and has no say in the settings. Each request that's granted for another device puts it right, if it isn't pinned and its own parts can meet it. Another driver's request for the device itself gets the rate that it asked for (rule 4), and doesn't put it right.
- When a device is put right, an idle multiplier that only it can use may lose its lock, and stays unlocked until a request needs it.
- A shared part is brought back toward its old rate even if staying would suit a kept device. If that device can't be put right from there, those settings aren't used. A stopped device's limit doesn't hold a shared part back, so stopping a kept device can get a request refused.

### Limits
- `set_limit` gives `too_fast` ahead of `kept`, and refuses in the same way whoever asks, even if a slower rate would meet the keeper. So if another driver's pin or keep prevents slowing or stopping a device, its limit can't be lowered.
- A stopped device's limit may be set below its pinned rate, and an unmet one's below all that its keeper would accept. The pin or the request still stands. Raising a limit makes a stopped, kept device met, if only the limit stood in the way.

### Chips and arguments
- `attach` refuses a chip on which a running device is already too fast, or has no working source. A multiplier that reports a lock while its input isn't working counts as off, and is left alone until a request needs it. One that's locked outside its band can be used as it is, until it has to be relocked.
- Targets and limits are whole hertz, from 1 to a terahertz, and any other panics at the call. A tree refuses a part whose rate could need a numerator or a denominator over 2^62, and a name or a register that's used twice.
- A `Device` from another tree is taken for the one in the same position.
- A `Chip` can't sleep, so `wait_for_lock` has to poll in a busy loop.
