# Reviews

## 8 January 2027, at 4d0e7e9

I ran the built program in a terminal, and found two bugs. Neither is in extending an offer.

**What I tried:** 720 drawn steps (counters with lists, extensions, accepting and withdrawing, with restarts on later days), whose refusals, saved offers and letters all matched a separate model. Extending twice, after the arrival, across midnight, with a changed spreadsheet and with a letter that can't be written. Forty odd spreadsheets, a damaged or older inquiries.json, linked files, pasted text, time zones, a 60 by 14 screen, a group that's already in the hotel, and groups of up to 1,000 nights.

Unless it says otherwise, each case starts from a fresh copy of the sample, with `--today 2027-06-01 --save`. "On 12 June" means starting again with that `--today`, and `--save`.

### Bugs

**1. A group that's in the hotel loses its remaining rooms over a night that's already past.**

Input: counter #5 with 3 nights and rooms `70/10/10`, keeping the other values, and record that it accepted. Add `Harbor,2027-06-11,3,25` to stays.csv, as when the group doesn't use all of its Friday rooms and the hotel sells them. Start on Saturday, 12 June.

Right answer: the queue opens with #5 still confirmed. It needs 10 rooms on each of its two remaining nights, which have 52 and 53 free. Rule 8 in NOTES.md bumps a hold only if it doesn't fit, and releasing this one can't free a room for last night.

What it did: it asks to release the group, since "#5 Youth orchestra is confirmed for 70, but Fri 11 Jun 2027 has 64 rooms free."
- `n` quits, so she can't work on any hotel unless she falsifies stays.csv.
- `y` discards the confirmation and its terms. #5 is then "too late", and offering it the same stay is refused. I then countered #1 with all 52 of Saturday's rooms and got a letter, though the orchestra is in 10 of them.

If she quits, the same files load on 13 June with no question. The 64 is also wrong: stays.csv leaves 50 rooms on that Friday. Cutting Harbor to 100 rooms on 12 June and pressing `r`, with no added stay, brings the same question. If she turns it down, even Pinecrest's quotes are refused.

**2. A long group at a busy hotel freezes the screen whenever the selection reaches it.**

Input: a new folder whose hotels.csv has `H,250,30` and whose stays.csv has only its heading. This writes demand.csv, which is 400 days of about a quarter more demand than rooms:

    import datetime, random
    random.seed(1)
    print("hotel,arrival,nights,rooms,rate")
    for day in range(400):
        arrival = datetime.date(2027, 6, 1) + datetime.timedelta(day)
        for nights in range(1, 31):
            for _ in range(3):
                rooms = round(random.uniform(1, 6) / nights, 2)
                print(f"H,{arrival},{nights},{rooms},{random.randint(90, 260)}")

Enter three inquiries for 30 rooms from 2027-06-21 with a budget of 100: for 2 nights, for 365 (an airline's crew for a year) and for 2. Move from the third to the first. Then quote the second, typing 189 and 2027-06-10.

Right answer: arrows and typing respond at once, and an answer takes seconds. This folder starts in 2 s with no inquiries, and entering the first takes 3 s.

What it did: entering and quoting the one group took over two minutes. These are single runs, made side by side on four cores.

| Demand, and the group | Entering it | Moving past it | Quoting it |
|-|-|-|-|
| As above | 47 s | 43 s | 82 s |
| Stays of up to 14 nights, and a hotel of 120 rooms | 23 s | 22 s | 46 s |
| As above, with a group of 90 nights | 7 s | 5 s | 14 s |

### For the owner to decide

I saw each of these. They follow the rules as written, or gaps that README.md or NOTES.md names, but could hurt.

1. **Should an inquiries.json that's older than the letters be noticed?** Quote #1, copy inquiries.json, and on 5 June extend #1 to 12 June. Put the copy back. On 9 June #1 has expired, and #5 can be quoted. Two letters that are both in date then promise 85 of Saturday's 77 free rooms, with no warning. Only a missing file is checked against letters/, and that message tells her to restore one.
2. **Should accepting be refused while a spreadsheet has changed?** Quote #1, and add `Harbor,2027-06-12,1,70` to stays.csv without reloading. Extending is refused, but `a` confirms 40 rooms where 7 are left, with no warning.
3. **Should she be reminded of an extension that has no letter?** Quote #2, and extend it while letters/offer-2-2.txt can't be written. The warning goes at Esc, and a restart gives none. Until she presses `l`, the newest letter says 8 June while the rooms are held to 15 June, which rule 17 rules out.
4. **Should `w` on an expired offer ask first?** It asks on a live one. On an expired one, that single key discards the terms that `x` would have kept, and she has to retype them from the letter.
5. **Should a stays.csv that has shrunk a lot be questioned?** Cut to its first ten lines, as by an export that broke off, it loads with no warning. #1 then breaks even at $107.16, not $446.66, and #4 has room.
6. **Should the question about releasing holds mention double counting?** Confirm #1, and add its own 40 rooms to stays.csv, as the hotel's export would. At the next start she can only release the wedding or quit. README.md says to leave such rows out, but the question doesn't.

## 8 January 2027, a second review, at cd02f43

I ran the built program in a terminal, looking where the review above didn't, and found one more bug. The code hasn't changed since, so its two bugs and six questions are still open.

**What I tried:** 2,349 waiting inquiries at 400 drawn hotels, with ties, holds, lists, gaps in the forecast, a leap day, and up to 100,000 rooms and $1,000,000. Their break-evens, gains, question marks, better dates and what fits all matched a separate solver. A real midnight at a hotel that's slow to price. Keys typed ahead, and 6,000 drawn keys with resizing down to one row or column. Signals, a closed terminal, a save that's cut short, and a folder that's replaced while in use and opened by a second copy. Odd names, rates and columns. 50,000 old inquiries, with 100 hotels and 500,000 stays, which start in under a second.

### Bug

**At a busy hotel, a key that was meant for yesterday's screen releases a different group, or sends a rate that she hadn't seen.**

Input: use the folder from bug 2 above, with no inquiries. Call yesterday's date in UTC "D", and start that script's demand on D. This starts the program 30 seconds before the end of D:

    TZ=XXX$(date -u -d '+30 seconds' +%T) tmp/main FOLDER

- **Releasing.** With `--today D --save`, enter and quote three groups for one night from D + 20, each with a budget of 100: Ames for 50 rooms with a last day of D, and then Baker for 100 and Cole for 40, as proposed. Quit, add a stay of 130 rooms on that night, and start as above. The question names only Baker. Just after midnight press `y`, and since nothing happens, press it again 0.3 s later.
- **Quoting.** In a fresh copy with one inquiry, for 30 rooms for 2 nights from D + 20 with a budget of 100, start as above and press `o`. It proposes $217.19. Just after midnight, press Enter twice, 0.3 s apart, to keep both fields.

Right answer: nothing is saved, and the question or form stays open with "It's a new day, so nothing was done". NOTES.md says that for a second after a new day is noticed, a key that would save is refused, "since it was meant for yesterday's screen". With 60 days of demand in place of 400, that's what happens in both cases.

What it did: yesterday's screen stayed up for 2 to 4 seconds, and the last key, which was pressed while it was up, was then obeyed.
- It released **Cole's** offer, discarded its terms and saved, while Baker kept its rooms. The question about Cole was up for about a hundredth of a second at most, and no notice was left. So she would tell the wrong group, and Cole has a letter in date for rooms that aren't held.
- It saved an offer at **$219.48**, and wrote that letter.

One key is enough in either case, if she presses it just after the program has noticed midnight by itself.

### For the owner to decide

I saw each of these. The first three start from a fresh copy of the sample, with `--today 2027-06-01 --save`.

1. **Should a yes to releasing holds check the spreadsheets again?** Quote and confirm #1, quit, add `Harbor,2027-06-12,1,70` to stays.csv, and start. While the question is open, take the row out again, and then press `y`. The wedding's confirmation and terms are discarded, though it now fits, and `r` doesn't bring them back. A quote would have been refused because the file had changed.
2. **Should an offer that expired under a wrong date come back?** Quote #1 until 2027-06-12. Start with `--today 2027-07-02 --save`, a slip for 2 June, and decline #3. Back on 2 June, #1 says "The offer expired after Sat 12 Jun 2027". It can't be accepted, and `x` has no day left to give. #5 can then be quoted, so two letters in date promise 85 of Saturday's 77 free rooms. The only notice is in the run with the wrong date.
3. **Should the queue give the year when it isn't this one?** Enter a group from 2028-06-10, and quote it until 2028-06-08. Its row says "Sat 10 Jun" and "held to 8 Jun", just like a hold that ends next week. The panel gives the year, but only for the selected inquiry.
4. **Does it matter that one long row of demand slows a whole hotel?** With 730 days of bug 2's demand and 20 waiting groups of 2 nights, adding `H,2027-06-01,730,0,80`, which expects nobody, took the start from 4 s to 21 s. A row of 0.05 rooms for 365 nights took it to 10 s. These are single runs, made beside others on four cores.
