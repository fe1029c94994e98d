# Notes

## Open questions
- **How does a hotel fill up?** The spec doesn't say. We assume that it takes the mix of expected stays that earns the most, both with and without the group. A hotel that sells first come, first served would lose a different amount.
- **Do live offers count when another inquiry is priced?** We assume so, in full, as if they'll be accepted. Waiting inquiries don't count against each other.
- **Will a confirmed group turn up in the hotel's own list of stays?** We assume not. If it does, its rooms are counted twice, which errs toward refusing offers.
- **Are there room types, taxes, banquets or other currencies?** We assume one kind of room, and rates in dollars before tax.

## Rules that must always hold
1. Confirmed rooms and live offers never exceed a hotel's capacity on any night.
2. A displaced stay loses all its nights, and is counted once.
3. An expired offer releases exactly its rooms, and can't be accepted.
4. Waiting inquiries are priced again whenever rooms are held or released.
5. At the break-even rate the hotel is no worse off with the group, and at a cent less it is.
6. No letter promises rooms that weren't first held and saved.
