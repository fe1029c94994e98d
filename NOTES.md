# Notes

## Rules that must always hold
1. Confirmed rooms and live offers never exceed a hotel's capacity on any night from today on.
2. A displaced stay loses all its nights, and is counted once.
3. An expired offer releases exactly its rooms, and can't be accepted.
4. Waiting inquiries are priced again whenever rooms are held or released.
5. At the break-even rate the hotel is no worse off with the group, and at a cent less it is.
6. No letter promises rooms that weren't first held and saved, and its terms are the saved ones.
7. Every row of stays.csv reaches its hotel, or the load is refused.
8. Starting or reloading loses no inquiry, and bumps a hold only if it doesn't fit. A night that has passed never costs a group its rooms.
9. No letter's file is ever replaced or removed.
10. No offer is made or extended, and no group is confirmed or released for lack of room, on spreadsheets that have since changed.
11. A run that's only looking creates, changes and removes no file.
12. An answer never overwrites an earlier change that someone else made to inquiries.json.
13. On every night, the rooms that an offer is priced for, holds, promises in its letter and later releases are the same number: that night's own.
14. What fits is, on each night, the most that the hotel can give without exceeding what was asked.
15. A list of equal numbers is in every way that one number, with the same prices and letters, byte for byte.
16. Extending an offer never changes its arrival, nights, rooms or rate.
17. A live offer's latest letter gives the last day on which it can be accepted, unless she was warned that a letter couldn't be written.
18. A key that's pressed after midnight, on yesterday's screen, never saves anything. One that's pressed before midnight is obeyed under that day's date, even if its pricing ends after.

## Other rules
These are the rules that neither SPEC.md nor README.md gives.

**Prices**
- There is one kind of room, priced in dollars before tax.
- Live offers count in full when another inquiry is priced. Waiting inquiries don't count against each other.
- The break-even rate is the room cost, plus the lost margin spread over the group's room nights. Stays that fit into the gaps left by displaced ones count against the loss.
- A night of 0 rooms holds nothing, but counts among the group's nights, and so can put a question mark on its price.
- Better dates are the five cheapest, and then the nearest and the earliest, but those outside the forecast come last. The best on the same weekday always gets a place. If the group can't have its own dates, any that it fits are better.

**Offers**
- An offer lasts through the end of its expiration date, by the computer's time zone. That's a week away unless the agent changes it, and never after the arrival. An expired inquiry doesn't wait again until she says so.
- The proposed rate is the budget or the break-even rate, whichever is higher. With no budget, none is proposed. An offer can be made or extended at a rate below break-even, and its loss is shown.
- The limit of 31 numbers in a list is only on what she types. What fits is shown and proposed at any length, and can be offered if she keeps it. A counter that keeps a proposed list has to keep its number of nights too.

**Letters**
- An offer that differs from the request on any night is worded as a counter. A letter never cuts a list, and gives a line even to a night of 0 rooms.
- Each new offer gets a new file. Declining or withdrawing writes no letter.
- Showing a letter writes its file again if it's missing. If a file of that name says something else, the letter goes beside it, as in "offer-1-1 (2).txt".

**Loading and saving**
- One bad row or heading, stays that exceed capacity on any night from today on, or a missing hotel that has inquiries refuses the whole load, for every hotel. After a reload is refused or turned down, the earlier figures stay in use.
- Between two holds that count from the same day, the older inquiry gets its rooms first.
- If a failing disk takes a save but reports an error, inquiries.json counts as changed.

**Screens**
- The queue lists waiting inquiries first, oldest first. An arrow marks a rate that the latest change moved.
- "No room" and the question about releasing holds each name the first night from today on that's short. The question also gives the rooms held on that night.
- The nights screen gives the group's rooms even if it has no room or its arrival has passed.
- A form scrolls a long list as she types it.
- On a screen of at least 60 columns by 14 rows, a refusal can be read in full. Its form or question stays open, and may have its last rows covered.

**A new day**
- A new day is noticed within ten seconds, or at the next key. The date never goes back while the program runs.
- However long pricing takes, a key that would save or reload anything is refused if it was pressed after midnight and before the new day's screen had been up for a second. Only time that the program spends waiting for keys counts towards that second.
- An open question about releasing holds is worked out again, and goes away if everything now fits. If an offer expires while its `x` form is open, the form becomes that of an expired offer.
