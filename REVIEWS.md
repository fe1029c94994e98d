# Reviews

## 8 January 2027, at 4d0e7e9

I ran the built program in a terminal, and found two bugs. Neither is in extending an offer.

**What I tried:** 720 drawn steps (counters with lists, extensions, accepting and withdrawing, with restarts on later days), whose refusals, saved offers and letters all matched a separate model. Extending twice, after the arrival, across midnight, with a changed spreadsheet and with a letter that can't be written. Forty odd spreadsheets, a damaged or older inquiries.json, linked files, pasted text, time zones, a 60 by 14 screen, a group that's already in the hotel, and groups of up to 1,000 nights.

Unless it says otherwise, each case starts from a fresh copy of the sample, with `--today 2027-06-01 --save`. "On 12 June" means starting again with that `--today`, and `--save`.

### Bugs

**1. A group that's in the hotel loses its remaining rooms over a night that's already past.**

Input: counter #5 with 3 nights and rooms `70/10/10`, keeping the other values, and record that it accepted. Add `Harbor,2027-06-11,3,25` to stays.csv, as when the group doesn't use all of its Friday rooms and the hotel sells them. Start on Saturday, 12 June.

Right answer: the queue opens with #5 still confirmed. It needs 10 rooms on each of its two remaining nights, which have 52 and 53 free. Rule 8 in NOTES.md bumps a hold only if it doesn't fit, and releasing this one can't free a room for last night.

What it did: it asks to release the group, since "#5 Youth orchestra is confirmed for 70, but Fri 11 Jun 2027 has 64 rooms free."
- `n` quits, so she can't work on any hotel unless she falsifies stays.csv.
- `y` discards the confirmation and its terms. #5 is then "too late", and offering it the same stay is refused. I then countered #1 with all 52 of Saturday's rooms and got a letter, though the orchestra is in 10 of them.

If she quits, the same files load on 13 June with no question. The 64 is also wrong: stays.csv leaves 50 rooms on that Friday. Cutting Harbor to 100 rooms on 12 June and pressing `r`, with no added stay, brings the same question. If she turns it down, even Pinecrest's quotes are refused.

**2. A long group at a busy hotel freezes the screen whenever the selection reaches it.**

Input: a new folder whose hotels.csv has `H,250,30` and whose stays.csv has only its heading. This writes demand.csv, which is 400 days of about a quarter more demand than rooms:

    import datetime, random
    random.seed(1)
    print("hotel,arrival,nights,rooms,rate")
    for day in range(400):
        arrival = datetime.date(2027, 6, 1) + datetime.timedelta(day)
        for nights in range(1, 31):
            for _ in range(3):
                rooms = round(random.uniform(1, 6) / nights, 2)
                print(f"H,{arrival},{nights},{rooms},{random.randint(90, 260)}")

Enter three inquiries for 30 rooms from 2027-06-21 with a budget of 100: for 2 nights, for 365 (an airline's crew for a year) and for 2. Move from the third to the first. Then quote the second, typing 189 and 2027-06-10.

Right answer: arrows and typing respond at once, and an answer takes seconds. This folder starts in 2 s with no inquiries, and entering the first takes 3 s.

What it did: entering and quoting the one group took over two minutes. These are single runs, made side by side on four cores.

| Demand, and the group | Entering it | Moving past it | Quoting it |
|-|-|-|-|
| As above | 47 s | 43 s | 82 s |
| Stays of up to 14 nights, and a hotel of 120 rooms | 23 s | 22 s | 46 s |
| As above, with a group of 90 nights | 7 s | 5 s | 14 s |

### For the owner to decide

I saw each of these. They follow the rules as written, or gaps that README.md or NOTES.md names, but could hurt.

1. **Should an inquiries.json that's older than the letters be noticed?** Quote #1, copy inquiries.json, and on 5 June extend #1 to 12 June. Put the copy back. On 9 June #1 has expired, and #5 can be quoted. Two letters that are both in date then promise 85 of Saturday's 77 free rooms, with no warning. Only a missing file is checked against letters/, and that message tells her to restore one.
2. **Should accepting be refused while a spreadsheet has changed?** Quote #1, and add `Harbor,2027-06-12,1,70` to stays.csv without reloading. Extending is refused, but `a` confirms 40 rooms where 7 are left, with no warning.
3. **Should she be reminded of an extension that has no letter?** Quote #2, and extend it while letters/offer-2-2.txt can't be written. The warning goes at Esc, and a restart gives none. Until she presses `l`, the newest letter says 8 June while the rooms are held to 15 June, which rule 17 rules out.
4. **Should `w` on an expired offer ask first?** It asks on a live one. On an expired one, that single key discards the terms that `x` would have kept, and she has to retype them from the letter.
5. **Should a stays.csv that has shrunk a lot be questioned?** Cut to its first ten lines, as by an export that broke off, it loads with no warning. #1 then breaks even at $107.16, not $446.66, and #4 has room.
6. **Should the question about releasing holds mention double counting?** Confirm #1, and add its own 40 rooms to stays.csv, as the hotel's export would. At the next start she can only release the wedding or quit. README.md says to leave such rows out, but the question doesn't.
