# Reviews

## 2027-01-09, at b2c265f

Two bugs, both in how the page is worked. No count, pair, slip or recall was found to be wrong.

**Tried,** on the built page in Chromium:

- 2,850 random steps on 95 small days with rebels, bars, ties, leave and members who go regardless,
  including 373 handovers, each undone and redone. The counts, spares, offers, warnings, slips and
  recalls matched a separate model.
- Double clicks, half-typed times, odd numbers of seats, odd names and titles, two tabs and full
  storage. Files that were cut short, empty, opened twice or paired someone twice. Replacing a day
  and getting it back.
- Printing to PDF, in dark mode too. A list of 4,004 recalls printed whole.
- Up to 640 requests and 30 votes. The slowest step was loading the page, at about 6 s.

"The plain day" below has 20 Reds voting Aye and 15 Blues voting No, on Roads Bill at 14:00 and Canals
Bill at 19:00. The Reds Ann and Cy ask to be away all day, Bob from 17:00 and Di until 12:00. The Blue
Eve asks for all day, and Flo from 18:00. Ann and Eve are paired for both votes.

### Bugs

1. **The question before a break opens scrolled past its warning.**
   - Input: 17 Reds vote Aye and 15 Blues No on Bill 1 to Bill 6, hourly from 10:00. Two Reds go
     regardless: Ann all day, and Cy until 10:30. Eve, a Blue, is away all day, and is paired with Ann
     for all six. In a window of 390 by 800, press Break… on that pair.
   - Right answer: the whip sees "This affects 6 votes, and changes 1 result", and that 10:00 would be
     tied, before she can agree. SPEC.md says that breaking a pair shows every vote that it affects.
   - What it did: the dialog opened at its foot. The question, the warning and the 10:00 vote were
     above the top of the window. In view were five votes that are still "Carried by 1", and "Break
     the pair". She only learns of the tie first if she thinks to scroll up.
   - The same happens at 1366 by 680 with 14 such votes. The warning is also out of view there with 12
     votes, and at 390 by 800 with the five amendments of the handover ticket's case 8.

2. **Choosing Abstain with the arrow keys ends leave that's still safe.**
   - Input: on the plain day, set a safety margin of 3, and grant Bob leave for 19:00. On Positions,
     put the focus on Di's field for Canals Bill, and press Down twice, from Aye to Abstain.
   - Right answer: Bob keeps his leave, with a spare of 0, as he does when Abstain is picked directly.
     README.md says that an edit ends just the leave that it must.
   - What it did: it saved "Rebel No" on the way, and ended Bob's leave. Di abstains, the spare is 1,
     and Bob is Must stay. A notice does say that his leave ended.

### For the owner to decide

Each of these follows the rules as they're written, and was seen.

- **A slip can become wrong with no notice,** if it didn't rest on a pair or leave. On the example
  day, Edda Lind's slip is Granted, since she would abstain at 18:30. Mark her Aye, and her slip is
  gone. On the plain day, Di's is Granted, since no vote falls in her time. Move Roads Bill to 11:00,
  and she's Must stay. Either may hold a printed slip, and the count assumes that she comes. Should an
  edit that takes away any permission leave a notice?
- **A handover, and then handing it back, loses the colleague's leave with no notice.** On the plain
  day with a safety margin of 3, grant Bob 19:00. Hand Ann's place to Bob, and then his back to Ann.
  Bob is Must stay, and neither dialog nor any notice mentions his leave.
- **Titles that differ only in the middle read alike on the board.** At 19:00, on a board of eight
  votes at 1366 by 768, "Lords Amendment 17 to the Harbours and Lighthouses (Miscellaneous Provisions)
  Bill" and the same with 18 both read "Lords …Provisions) Bill".
- **A vote after midnight is taken for the day's first.** On the plain day, add one at 00:30. Bob, who
  is away from 17:00 and not back, is counted as present, and Di, who is back at 12:00, is recalled.
  A day ends at 23:59, as decided, but nothing warns a whip whose sitting runs late.
- **"O'Neil" and "O’Neil" are two members,** if one has a curly apostrophe, as a phone may type. One
  person could then be entered, and paired, twice.
