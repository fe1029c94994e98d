# Notes

## Rules that must always hold
1. Confirmed rooms and live offers never exceed a hotel's capacity on any night from today on.
2. A displaced stay loses all its nights, and is counted once.
3. An expired offer releases exactly its rooms, and can't be accepted.
4. Waiting inquiries are priced again whenever rooms are held or released.
5. At the break-even rate the hotel is no worse off with the group, and at a cent less it is.
6. No letter promises rooms that weren't first held and saved, and its terms are the saved ones.
7. Every row of stays.csv reaches its hotel, or the load is refused.
8. Starting or reloading loses no inquiry, and bumps a hold only if it doesn't fit. A night that has passed never costs a group its rooms.
9. No letter's file is ever replaced or removed.
10. No offer is made or extended, and no group is confirmed or released for lack of room, on spreadsheets that have since changed.
11. A run that's only looking creates, changes and removes no file.
12. An answer never overwrites an earlier change that someone else made to inquiries.json.
13. On every night, the rooms that an offer is priced for, holds, promises in its letter and later releases are the same number: that night's own.
14. What fits is, on each night, the most that the hotel can give without exceeding what was asked.
15. A list of equal numbers is in every way that one number, with the same prices and letters, byte for byte.
16. Extending an offer never changes its arrival, nights, rooms or rate.
17. A live offer's latest letter gives the last day on which it can be accepted, unless she was warned that a letter couldn't be written.
18. A key that's pressed after midnight, on yesterday's screen, never saves anything. One that's pressed before midnight is obeyed under that day's date, even if its pricing ends after.

## Other rules
- A hotel takes the mix of expected stays that earns the most, both with and without the group.
- Live offers count in full when another inquiry is priced. Waiting inquiries don't count against each other.
- Every row of stays.csv counts on top of the groups that are confirmed here, so a group that's in both counts twice.
- There is one kind of room, priced in dollars before tax.
- A night of 0 rooms holds nothing, but counts among the group's nights, and so can put a question mark on its price.
- A group fits if each night has that night's rooms free. "No room" names the first night that's short, and the question about releasing holds gives the rooms held on that night.
- The break-even rate is the room cost, plus the lost margin spread over the sum of the nights' rooms. Stays that fit into the gaps left by displaced ones count against the loss. Demand that's below the room cost, or was due before today, is left out.
- Better dates are the five cheapest within 14 days, and then the nearest and the earliest. The best on the same weekday always gets a place. If the group doesn't fit its own dates, any that it fits are better. A better date moves a whole list, in order. A group of over 31 nights gets none, even if it has no room, and its panel says so.
- What fits is shown, and `f` is listed and works, only for a waiting inquiry with no room, and only if each night that it wants has a room free.
- The limit of 31 numbers is only on what she types. What fits is shown and proposed at any length, and can be offered if she keeps it.
- A counter that keeps a proposed list has to keep its number of nights too. An offer that differs from the request on any night is worded as a counter.
- Where the rooms differ, a letter gives the room nights and then a line for each night, including any of 0. It never cuts a list. A screen cuts one that's too long for its place with "…", and a form scrolls it as she types.
- The nights screen gives the group's rooms on every night, even if it has no room or its arrival has passed.
- A hotel's forecast runs from its first arrival day to its last, but for any gap of more than 7 days between two. A row of 0 rooms counts as an arrival day. A price for any night outside the forecast is marked with a question mark, and such dates are suggested last.
- An offer lasts through the end of its expiration date, by the computer's time zone. That's a week away unless the agent changes it, and never after the arrival. An expired inquiry doesn't wait again until she says so.
- An expired offer is extended only if its rooms are still free, and its form says so if they aren't. A rate that has fallen below break-even doesn't stop it. If an offer expires while its `x` form is open, the form becomes that of an expired offer.
- An offer or an extension is saved before its letter is written. If the file then can't be written, the change stands, the letter is shown with a warning, and `l` tries again.
- The proposed rate is the budget or the break-even rate, whichever is higher. With no budget, none is proposed. A rate below break-even is allowed, and its loss is shown.
- The queue lists waiting inquiries first, oldest first. An arrow marks a rate that the latest change moved.
- One bad row, stays that exceed capacity on any night from today on, or a missing hotel that has inquiries refuses the whole load, for every hotel. So does a spreadsheet with no heading line, even an empty one. After a reload is refused or turned down, the earlier figures stay in use.
- A quote, a counter, an acceptance or an extension, even of a live offer, is refused while any spreadsheet can't be read, or differs by so much as a byte from the one in use. A yes to releasing holds goes by the spreadsheets that its question came from. The files are compared when she finishes the form or presses `y`. Other answers still work.
- If new spreadsheets leave no room for what's held, the agent is asked before anything is released. A hold is judged only by its nights from today on, and the question names the first of those that's short. Confirmed groups get rooms first, and then the oldest offers. An offer that's extended while live keeps its age, and one that had expired counts from the day of the extension. Between two that count from the same day, the older inquiry wins. If midnight passes before she answers, the question is worked out again, and goes away if everything now fits.
- A change that can't be saved isn't made. Only one copy of the program can use a folder at a time, even to look.
- Every save is refused while inquiries.json can't be read, or isn't as the program last read or wrote it: changed in content, gone or newly there. Reloading doesn't read it, so she has to quit and start again. That's also so if a failing disk takes a save but reports an error.
- If inquiries.json is missing, the program won't start while letters/ has a file whose name begins "offer-", or can't be listed. Otherwise the queue starts empty.
- If inquiries.json is there, the program won't start, even to look, while letters/ has a letter whose inquiry isn't in it or hasn't had that many offers. That includes an inquiry that was deleted by hand. Only a file with a name that the program could give counts, so "offer-1-2 (2).txt" does and "offer-1-02.txt" doesn't. If letters/ can't be listed, it starts.
- `--today` without `--save` only looks, whatever its date. Letters are shown but not written, and anything that would save is refused. That includes a yes to releasing holds, so if she's asked that at the start, she can only quit.
- Showing a letter writes its file again if it's missing. If a file of that name says something else, the letter goes beside it, as in "offer-1-1 (2).txt". A new offer or an extension gets a new file, and declining or withdrawing writes no letter.
- A new day is noticed within ten seconds, or at the next key. However long pricing takes, a key that would save or reload anything is refused if it was pressed after midnight and before the new day's screen had been up for a second. Only time that the program spends waiting for keys counts towards that second.
- On a screen of at least 60 columns by 14 rows, a refusal can be read in full. Its form or question stays open, and may have its last rows covered.
- The date never goes back while the program runs.
- So that totals can't overflow, a count of rooms is at most 100,000, a stay 1,000 nights and a rate $1,000,000.
