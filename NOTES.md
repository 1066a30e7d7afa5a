# Notes

## Open questions
The spec is a short brief, so these were decided here.
- **May a neighbor's rate change if nobody has pinned it?** Yes, within its limit. A driver that can't bear a change has to pin its rate.
- **Does a pin hold while a multiplier locks?** Yes, it holds between any two writes. So a pinned device is only parked on a source of exactly the same rate, and otherwise it prevents the request.
- **Who is named when no other device is at fault?** If no settings give the rate, it's the device that was asked about. If a multiplier fails to lock, it's that multiplier.

## Rules that must always hold
1. My running device is never clocked above its limit, even between two register writes.
2. A rate that I've pinned stays exactly the same, whatever other drivers ask for.
3. My running device always has a working source, while a multiplier locks and after one has failed to.
4. The rate that I'm told is exactly the one that the chip gives, and is within my tolerance.
5. If a device prevents my request, I'm told its name, and no register has been written.
6. I'm never told that a rate is out of reach when some settings give it.
