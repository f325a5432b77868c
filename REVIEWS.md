# Reviews

## 2027-01-09, at b2c265f

Two bugs, both in how the page is worked. No count, pair, slip or recall was found to be wrong.

**Tried,** on the built page in Chromium:

- 2,850 random steps on 95 small days with rebels, bars, ties, leave and members who go regardless,
  including 373 handovers, each undone and redone. The counts, spares, offers, warnings, slips and
  recalls matched a separate model.
- Double clicks, half-typed times, odd numbers of seats, odd names and titles, two tabs and full
  storage. Files that were cut short, empty, opened twice or paired someone twice. Replacing a day
  and getting it back.
- Printing to PDF, in dark mode too. A list of 4,004 recalls printed whole.
- Up to 640 requests and 30 votes. The slowest step was loading the page, at about 6 s.

"The plain day" below has 20 Reds voting Aye and 15 Blues voting No, on Roads Bill at 14:00 and Canals
Bill at 19:00. The Reds Ann and Cy ask to be away all day, Bob from 17:00 and Di until 12:00. The Blue
Eve asks for all day, and Flo from 18:00. Ann and Eve are paired for both votes.

### Bugs

1. **The question before a break opens scrolled past its warning.**
   - Input: 17 Reds vote Aye and 15 Blues No on Bill 1 to Bill 6, hourly from 10:00. Two Reds go
     regardless: Ann all day, and Cy until 10:30. Eve, a Blue, is away all day, and is paired with Ann
     for all six. In a window of 390 by 800, press Break… on that pair.
   - Right answer: the whip sees "This affects 6 votes, and changes 1 result", and that 10:00 would be
     tied, before she can agree. SPEC.md says that breaking a pair shows every vote that it affects.
   - What it did: the dialog opened at its foot. The question, the warning and the 10:00 vote were
     above the top of the window. In view were five votes that are still "Carried by 1", and "Break
     the pair". She only learns of the tie first if she thinks to scroll up.
   - The same happens at 1366 by 680 with 14 such votes. The warning is also out of view there with 12
     votes, and at 390 by 800 with the five amendments of the handover ticket's case 8.

2. **Choosing Abstain with the arrow keys ends leave that's still safe.**
   - Input: on the plain day, set a safety margin of 3, and grant Bob leave for 19:00. On Positions,
     put the focus on Di's field for Canals Bill, and press Down twice, from Aye to Abstain.
   - Right answer: Bob keeps his leave, with a spare of 0, as he does when Abstain is picked directly.
     README.md says that an edit ends just the leave that it must.
   - What it did: it saved "Rebel No" on the way, and ended Bob's leave. Di abstains, the spare is 1,
     and Bob is Must stay. A notice does say that his leave ended.

### For the owner to decide

Each of these follows the rules as they're written, and was seen.

- **A slip can become wrong with no notice,** if it didn't rest on a pair or leave. On the example
  day, Edda Lind's slip is Granted, since she would abstain at 18:30. Mark her Aye, and her slip is
  gone. On the plain day, Di's is Granted, since no vote falls in her time. Move Roads Bill to 11:00,
  and she's Must stay. Either may hold a printed slip, and the count assumes that she comes. Should an
  edit that takes away any permission leave a notice?
- **A handover, and then handing it back, loses the colleague's leave with no notice.** On the plain
  day with a safety margin of 3, grant Bob 19:00. Hand Ann's place to Bob, and then his back to Ann.
  Bob is Must stay, and neither dialog nor any notice mentions his leave.
- **Titles that differ only in the middle read alike on the board.** At 19:00, on a board of eight
  votes at 1366 by 768, "Lords Amendment 17 to the Harbours and Lighthouses (Miscellaneous Provisions)
  Bill" and the same with 18 both read "Lords …Provisions) Bill".
- **A vote after midnight is taken for the day's first.** On the plain day, add one at 00:30. Bob, who
  is away from 17:00 and not back, is counted as present, and Di, who is back at 12:00, is recalled.
  A day ends at 23:59, as decided, but nothing warns a whip whose sitting runs late.
- **"O'Neil" and "O’Neil" are two members,** if one has a curly apostrophe, as a phone may type. One
  person could then be entered, and paired, twice.

## 2027-01-09, a second review, at 007a2ef

Two more bugs: one in which pairs are proposed, and a minor one in names. The code hasn't changed since
the review above, so its findings still stand.

**Tried,** on the built page in Chromium, where that review hadn't looked:

- The proposals on 777 random days, with up to 12 members and 5 votes, and with rebels or declined
  pairs. They were confirmed all at once, and then one at a time, and compared with every possible
  choice of pairs. Confirming all never made a result worse. Of 611 upset votes, 11 were left further
  from their expected result than they had to be.
- Going Back to the page, and waking a frozen tab, after another tab's change. Closing a tab straight
  after a click, blocked storage, 205 changes against Undo's 200, and Ctrl+Z inside forms.
- A new day that keeps its members, changing a line under a rebel, and names in other scripts.
- Tabbing through 150 members on Positions, a break of 120 votes, and a phone held sideways. Printing
  300 recalls from a phone, and from partway down, which left a blank gap but lost no line.
- 7,200 grants of leave on 30 votes. The slowest step was loading the page, at about 10 s.

### Bugs

1. **Confirming a pair for one vote can withdraw the proposal that saves another.**
   - Input: 15 Reds vote Aye and 16 Blues No, at 10:00, 14:00 and 19:00. Three members go regardless:
     the Red Ann all day, the Blue Eve from 13:00, and the Blue Gus from 13:00 to 15:00. Gus rebels,
     Aye, at 14:00. The Red Bob and the Blue Flo ask to be away until 15:00. So 14:00 is tied, where
     a full House would carry it. The page proposes Ann and Flo for 10:00 and 14:00, marked "Restores
     the 14:00 result", and Ann and Eve for 19:00. Confirm Ann and Eve, and then all that's proposed.
   - Right answer: 14:00 is carried, 14–13, as it is if both are confirmed at once. A pair for 19:00
     changes nobody's attendance or choice of partners at 14:00. SPEC.md has the page propose pairs
     so that members leave "without changing any expected result".
   - What it did: after the first click, Ann and Flo were proposed for 10:00 alone. For 14:00 it
     proposed Ann and Eve, and Bob and Flo, with no mark on either. Confirming those left 14:00 tied,
     13–13. The heading does still warn of the tie, but nothing says that the pair which would have
     saved it has been dropped.
   - It can also miss such a pair from the start. Keep just the 14:00 vote, and leave out Bob. The one
     proposal is Ann and Eve, which leaves it 14–14, though Ann's sheet says that Flo "Restores the
     14:00 result". That needs no rebel, if pairs were declined. With 16 Reds and 15 Blues, leave out
     Gus, let Bob go regardless, and keep him apart from Eve and Flo. The owner's rule of who comes
     first can be read to allow these two, so see the first question below.

2. **A Turkish name in capitals is taken for a second member.** This is minor.
   - Input: on a day with 20 Reds, and the Blues Eve and Flo away all day, add an all-day request for
     the Red "Ali Yılmaz", and another for "ALİ YILMAZ". Confirm all.
   - Right answer: the second request is refused, since he has asked already. README.md says that two
     names are one member's if they differ only in capitals.
   - What it did: it made two members, and paired him with both Eve and Flo for the same votes.
   - The other way round, "Jan Weiß" and "Jan Weiss" can't both be members. A request typed for Weiss
     is saved as Weiß's, with no question.

### For the owner to decide

Each of these was seen.

- **Should a pair that saves a result come before a pair of two members who both go regardless?**
  Partners go first to those who go regardless, "unless that would take a vote further from its
  expected result". That may mean further than it is now, or further than another choice would leave
  it. In bug 1, the page passes over Eve to save the vote at first, and then doesn't.
- **Positions loses its headings as it scrolls.** At 1366 by 768, they're out of view by the 18th
  member, or sooner with long titles. Nothing then shows which vote a field is for, so a rebel is
  easily marked on the wrong one. The board's headings scroll away too, on a phone.
- **A screen opens as far down as the last one was scrolled.** On the example day at 1366 by 680,
  scroll to the foot of Slips, and open Recall list. Its Print button is out of view, and so is half
  of the warning that 14:30 would be tied. On a longer day, all of the warning is.
- **A second unreadable day erases the first,** which README.md admits. The first one's text is then
  gone with no question, though discarding it by hand asks for one.
