# Paired Off

Paired Off is a web page that works out which members of an invented parliament can miss the day's
votes without changing any result. It runs in the browser with no server, and keeps the day in the
browser's storage.

It's made for a **whip**, who sees that a party's members turn up to vote. She enters the votes, and
both parties' requests to be away. Each request then gets one of these answers for each vote.

- A **pair** is two members, one from each party, who would vote opposite ways and agree to miss the
  same vote. Their absences cancel, so the margin doesn't move.
- **Leave** is the whip's permission to miss a vote without a pair. She can grant it where the vote
  would still be won by a safety margin that she sets.
- A **recall** tells a member to come to a vote that they asked to miss.

The page proposes pairs and leave, and she decides. It then prints a permission **slip** for each
member who may go, and a list of the recalls.

## Try it

The page is written in Stet. Run this, and open http://127.0.0.1:8080.

    stet run --watch

A first visit opens on an example day, with six votes and eleven members who want to be away. To get
back to it later, choose **Load the example…** from the menu under the day's title.

1. The heading says "5 of 11 members may leave". It warns that the 14:30 vote would be tied, and that
   vote's count is 30–30, because Ada Thorne is in hospital with no pair.
2. Press **Confirm all 4**, above the proposed pairs. The 14:30 vote is now carried by 29–28, and
   7 of 11 members may leave. Felix Marsh must stay, since nobody is left to pair with him at 21:00.
3. Press **Set a safety margin**, type 2, and press **Save**. Leave is proposed for Felix Marsh, so
   press **Grant**. The 21:00 count goes from 30–27 to 29–27, and 8 of 11 members may leave.
4. Open **Slips**, which has 11 permission slips, and press **Print slips**. Three are marked
   "In part", because pairing is barred on The Salt Budget at 16:00.
5. Open **Recall list**, and press **Print recall list**. It has 2 recalls, Cecily Vane and Ivo
   Castell, both for 16:00. Ada Thorne is listed below them, since she can't be recalled.

For a day of your own, choose **Start a new day…** from the same menu, which also sets the day's safety
margin. Add the votes and the requests on **Pairing**, and mark who will rebel or abstain on
**Positions**.

The board on Pairing has the votes across the top, and the members who want to be away down the side.
Beside it you can accept or decline what's proposed, or break a pair. Click a vote to edit it, bar it
or give it its own safety margin. Click a member to open their sheet, where you can change their
requests, choose their partner, hand over their place in a pair, or grant or withdraw their leave.

## The rules

### Votes and requests

- Each party has a line on each vote, which is Aye, No or Abstain. A member follows it unless they're
  marked otherwise, and a rebel votes against it. Nobody is a rebel on a vote that's just been added.
- Members who aren't named attend every vote, and follow the line. A party can't have more named
  members than seats.
- A vote's expected result is that of a full House, with every member there. A tie is a result of its
  own, with no casting vote.
- A member misses a vote at the minute that they leave, but not at the minute that they're back. A
  member's requests can't overlap.
- A member with no pair for a vote is recalled, and the count assumes that they come. There are three
  exceptions. Someone who would abstain needs no pair, even on a barred vote. The whip can grant
  leave. And a request can say that its member **goes regardless**, as to hospital.
- Leave and going regardless are the only absences that move a margin, and only going regardless can
  change a result. Two who go regardless can cancel by luck, and then pairing just one can change it.
  The page warns of that beside the pair, and lets the whip decide.

### Pairs

- A pair only counts for a vote on which its members would take opposite sides. Both must have asked
  to miss it, and it mustn't be **barred**, which means that it allows no pairs or leave.
- Nobody is paired twice for the same vote.
- A pair needs one member from each party. So a rebel can pair with a rebel across the floor, but not
  with a loyal colleague.
- If an edit stops a pair from counting for a vote, the pair ends for that vote. Undo brings it back.
  Reversing the edit by hand doesn't, so it has to be confirmed again.
- The question before a break shows every vote that it affects, and says whose leave would end. It
  opens with its warnings in view, and its votes scroll above its buttons. The focus starts on Keep
  the pair, so Enter alone breaks nothing.

### Which pairs are proposed

- A result comes first. If any choice of further pairs, none of them kept apart, would give a vote its
  expected result, the proposals do. This outranks pairing two members who both go regardless, and
  every other preference.
- Failing that, they bring the vote to a tie if any choice would. A pair that only brings a lost vote
  up to a tie is proposed with a warning beside it.
- Within that, a vote gets as many pairs as it can. When partners are scarce, they go first to those
  who go regardless. Next, as a rule of thumb, come those whose whole request can be met.
- A pair that was broken or declined is **kept apart**, and isn't proposed again until it's allowed.
- Pairs come before leave, so they're proposed as if nobody had any.

### Leave

- The day can have a **safety margin**, and any vote can have its own instead. A vote with neither
  allows no leave. The example, new days and older saved days have none.
- A vote's **spare** is its full-House margin, less its safety margin, less everyone on the full
  House's winning side who is on leave, or goes regardless with no pair. Absences from the losing side
  add nothing. Each unbarred vote with a safety margin shows its spare, or how far short it is.
- A vote that a full House would tie has no winning side. It's short by its whole safety margin, so it
  allows no leave.
- Leave is for one member, on either side, and one vote. It's allowed just when they'd otherwise be
  recalled, the vote isn't barred, and its spare afterwards is 0 or more. They're then away in the
  count and off the recall list. For the board's verdicts and for slips, it's as good as a pair.
- A new pair replaces its members' leave for its votes, with no notice, whether it's confirmed or comes
  from a handover. Breaking it doesn't bring that leave back.
- Leave ends if its vote is barred, removed or left with no safety margin, or if its member wouldn't
  otherwise be recalled. Then, while a vote's spare is below 0, the winning side's leave ends, latest
  granted first. If that isn't enough, all leave for the vote ends. Undo brings it back, but reversing
  the change by hand doesn't.

### Which leave is proposed

- Leave is proposed only for members with no proposed pair. They're taken with the fewest recalls
  first, and then in the board's order. A recall on a barred vote counts, and can't be lifted.
- First comes each member whose recalls can all be lifted, alongside those before. Then come the rest,
  for whichever votes still fit.
- Someone whose leave was declined or withdrawn is listed as **passed over**, and none is proposed for
  them. They can still be granted leave by hand. Only Allow takes them off the list.

### Handing over a place in a pair

- **Hand over…** is beside each confirmed pair on a member's sheet, in either party. It offers the
  members of their party who asked to miss any of the pair's votes, in the board's order, each with
  the votes that they'd take over. If there's nobody, it says so.
- A colleague doesn't take over a vote for which they're already paired, or on which they'd abstain or
  vote with the partner. A colleague who is left with no vote isn't offered.
- The colleague takes over their votes with the same partner, and the first member keeps the pair for
  any others. So the partner stays paired for every vote. Nobody's requests change, and the first
  member isn't given any leave that the colleague had.
- Choosing a colleague shows each vote that they'd take over, with its count now and afterwards, and
  whether the first member is recalled or stays away.
- A handover can change a result if either member goes regardless, and can end others' leave if the
  first one does. Those warnings are above the votes, and are brought into view. The whip decides.
- The new pair is confirmed at once, even if it was kept apart, and joins any that those two have.
- The old pair isn't listed in a notice, and doesn't become kept apart. If it was kept apart already,
  since a proposal of more votes for it was declined, it stays so until it's allowed.
- A handover happens whole or not at all, and one Undo reverses it.

### Slips and the recall list

- Everyone who asks to be away gets one slip, unless they asked to miss some votes and may miss none.
- The recall list has everyone who must come to a vote that they asked to miss. It carries any warning
  of an upset result.

### Notices

- An edit that ends pairs leaves a notice above every screen, with a line for each pair and the votes
  that it lost.
- So does an edit, a break or a handover that ends leave. It has a line for each member, in the order
  that their leave was granted.
- So does adding or editing a vote, or changing a position, if it newly recalls someone who had a slip.
  Each has a line saying that their slip is out of date, with the votes at their new times. It leaves
  out any vote for which the notice says that their pair or leave ended. A change to their own
  requests gets no such line.
- Moving a vote that someone was already recalled for isn't a new recall. So it leaves no notice,
  though their printed slip has the old time.
- The newest notice comes first, and a member's sheet repeats those of the edits made in it. A notice
  is never printed.
- A notice stays until it's dismissed, its edit is undone, the day is replaced or the page is reloaded.
  Redo brings it back. It belongs to the tab that made the edit, so nothing that another tab does
  removes it.

### Names

- No name or title can be blank, and no two members share a name.
- Two names are one member's if they differ only in capitals, spacing or invisible characters. The
  marks ' ‘ and ’ count as one, and so do the letters I, İ, ı and i. A name keeps the spelling that was
  first entered.
- A saved day that already has two spellings of a name keeps both members, and can be changed. A
  request goes to the spelling that's typed. A new day that keeps the members' names keeps only the
  first.
- Where a vote is named by its time, its title is added if another vote has that time. Where a screen
  reader is given only its title, its time is added if another vote has that title. Titles that differ
  only in spacing or invisible characters read the same.

### The board

- A thread joins the two members of each pair. A vote with more than five pairs gives both members the
  pair's number instead. Pointing at a pair, on the board or in the list, picks out its thread.
- A title that doesn't fit the two lines of its heading shows its start on the first, and an ellipsis
  and its end on the second. Pointing at it shows it whole.

### Saving and Undo

- A day is saved as it changes, and can be downloaded and opened again. Leave, its order and the safety
  margins are saved, downloaded and undone with it.
- A change can be undone until the page is reloaded or another tab changes the day.
- The form for a vote, a request, the day or its safety margin isn't saved if another tab has changed
  its entries since it was opened.
- A saved day or a file is checked each time that it's read. It's refused if it has a pair or leave
  that these rules don't allow, or isn't well formed, as with a position on a vote that's yet to be
  added. A position on a vote that was removed, or a pair kept apart whose member was, is let through,
  since the page has saved such days and no count depends on them.
- If the saved day can't be read, the page warns, and offers its text to download, so that it can be
  repaired and opened. The offer stays in every tab until it's discarded, which the page asks about
  first. If another day becomes unreadable, it takes the earlier one's place with no question.

## Limits

- A party has 1 to 999 seats, and a safety margin is a whole number from 1 to 999.
- Only the last 200 changes can be undone.
- A day runs from 00:00 to 23:59, so a vote after midnight is taken for the day's first.
- The counts assume that both members of each pair stay away, and that everyone who is recalled comes.
- A slip is right for the day as it stands. A later change can make a printed one wrong, and there's
  only a notice in the cases that the rules give.
- Letting the most members leave is only a rule of thumb. With bars or declined pairs, a partner can
  go to someone who must come back anyway, while a colleague stays. No result suffers, and the whip
  can pair them by hand.
- A place that's handed over and back doesn't restore the colleague's leave.
- On Positions, each press of an arrow key is an edit. Passing through Rebel can end leave or a pair,
  and Undo brings it back.
- Positions loses its headings as it scrolls, and a screen opens as far down as the last was scrolled.
- Two long titles that differ only in the middle can read alike in the board's headings.
- "Weiß" and "Weiss" are one name, so they can't both be members. Other look-alikes, such as a Latin
  and a Cyrillic A, may make two members.
- Stet's pages are experimental, and this one has been tried only in Chromium. Printing is tested with
  the browser's print styles, and not on paper. The largest day that's tested has 650 seats, 12 votes
  and 80 requests.

## What's proved

`stet prove --thorough` proves these for every day that can be entered or read. All but the last are
about the answers that the rules work out, and not about what the page draws. The claims are in the
files named, which are in site/src/rules unless a folder is given.

### Pairs and counts

- **Every pair counts for its votes, and nobody is paired twice.** A pair that the rules allow is never
  refused, and an edit ends a pair for just the votes where it no longer counts. If several votes or
  pairs are confirmed at once, all of them are, or none. (house.stet, pairings.stet, book.stet,
  book_pairs.stet)
- **Margins are exact head counts,** and the seats in a vote's picture add up to the same count.
  (tellers.stet, count.stet, chamber.stet)
- **Only absences without a pair move a margin.** Where nobody goes regardless, no choice of pairs or
  leave changes a result. (margins.stet)
- **Breaking a pair lists every vote that it affects,** with the right counts. On any other vote,
  neither the count nor anyone's attendance changes. (effects.stet)
- **Confirming a pair, or handing one over, changes no result unannounced.** A vote is marked as
  restored just when it would get its expected result back, and as upset just when it would get any
  other new result. (effects.stet)
- **The proposed pairs can all be confirmed together, and doing so upsets no result.** A vote that has
  its expected result keeps it. One that has lost it stays as it is, gets it back, or gets as far as a
  tie. No pair that's kept apart is proposed. The search isn't proved, so its choice is checked on
  every call. Confirming only some of the pairs isn't covered. (propose.stet)

### Leave

- **A vote with anyone on leave keeps its expected result by at least its safety margin,** whichever
  of those away without a pair turn up. Nobody has leave for a barred vote. (book.stet, margins.stet)
- **Nobody is both paired and on leave for a vote.** That confirming pairs keeps all other leave is
  only tested. (book.stet, margins.stet)
- **Each spare is exact, and leave is allowed just when the rules say.** Several grants at once are all
  made, in order, or none is. That such a batch is never wrongly refused is only tested, and so is the
  reason that a sheet gives for a refusal. (margins.stet, book_leave.stet)
- **An edit, a break or a handover ends just the leave that it must,** and the rest keeps its order.
  (safety.stet, book.stet, book_pairs.stet)
- **The rules allow all of the proposed leave together.** None is for someone who has a proposed pair,
  or is passed over. (propose_leave.stet)

### Handing over

- **The partner stays paired for every vote that they were paired for.** Just the votes that are handed
  over go to the new pair, and no other pair gains or loses one. No request changes, and nor does any
  other vote's count. (book_pairs.stet, handover.stet, effects.stet)
- **Each vote that's handed over is listed first,** with the right counts. (effects.stet)
- **A handover happens whole or not at all.** It takes the new pair off the list of those kept apart,
  and leaves the rest of that list alone. That one Undo reverses it is only tested. (book_pairs.stet)
- **Every colleague who could take over a vote is offered, once, with just those votes.** No offer is
  then refused. Their order is only tested. (handover.stet)

### What the whip and the members are told

- **Everyone who asks to be away gets one row on the board, and the right answer for each vote.** A
  vote's recall list has just those who are recalled. (papers.stet, board.stet)
- **Everyone who is owed a slip gets one.** That includes both members of a pair, and anyone on leave.
  Nobody is recalled or counted on for a vote that their slip permits. (papers.stet)
- **The lists behind a notice are exact.** They have each pair that an edit ended, and each member
  whose leave ended, once, with just the votes that they lost. Leave that a pair replaced isn't listed,
  and nor is a pair that was broken or handed over. The wording is only tested. (notice.stet)
- **No change to a vote or a position newly recalls someone who had a slip, unannounced.** Just one of
  the notice's lists has them for that vote: the ended pairs, the ended leave or the slips that are out
  of date. That the last has nobody who isn't newly recalled is only tested. (notice.stet)
- **Where votes are named by their times, two that differ in time or title never get the same name.**
  That doesn't cover the board's headings, or the names for a screen reader. (naming.stet)

### The saved day

- **A day stays well formed.** That covers the rules on blank and shared names, on seats, on
  overlapping requests and on new votes. The proof compares names ignoring only capitals and the space
  at either end. The forms refuse a blank name or title, which is checked on every call where it isn't
  proved. (sitting.stet, which compares names by spelling.stet)
- **The text of a saved day reads back as the same day.** That the browser keeps it isn't proved.
  (book.stet)
- **A day that couldn't be read is never discarded without a yes to a question.** That nothing but a
  later unreadable day loses it is only tested. This proof rests on Stet's experimental model of a
  page. (site/src/app.stet)

It isn't proved that the page never panics, or runs out of memory.

## What's only tested

`stet test --thorough --scripts` runs the tests, some of them in Chromium. It takes about ten minutes.

- Proposing nothing would meet the claims, so **which pairs are proposed** is only tested. On small
  generated days, each vote comes as near to its expected result as trying every choice of pairs
  finds. Within that, it gets as many pairs, and leaves as few away unpaired. On close votes, that
  holds whichever proposal is confirmed first. Those days have eight named members and four votes, and
  some have members with several requests and dissents, or votes at the same minute. On days with no
  rebels, bars or other constraints, the proposals let as many of the government's members leave as
  any choice could.
- **Which leave is proposed,** and in what order, is compared on such days with a slow model of the
  rules. So are granting, ending and reading leave, the offers of a handover, and the leave that it
  ends. That pairs are proposed as if nobody had leave is tested on them too.
- Tests show that **a name is refused** if it only looks like another, or looks blank. A saved day that
  holds such a name is still read.
- **All that the page draws and does** is only tested, including the forms, saving, Undo and two tabs
  at once. On generated days, the counts, spares, verdicts, warnings, proposed leave, slips, recall
  list and question before a break are read back and compared with the rules. Leave on the last three
  is only tried on fixed days. A handover's votes are read back on generated days with leave, and its
  warnings on fixed ones. The example above is a test too.
- **The notices** are tested on generated runs of edits, Undo, Redo, dismissing and replacing the day.
  The offer of an unreadable day is tested on generated runs of damage, changes, reloads and discards
  in two tabs, and with storage full.
- Tests check **the board's layout**: the order of its rows and pairs, the threads and numbers, where
  each dot sits in a vote's picture, and where the two lines of a long title lie. The browser draws the
  ellipsis, so that was only looked at in pictures.
- Tests check **what's in view** in four sizes of window. That covers the keyboard's focus on the board
  and among the positions, and the warnings of a break or a handover with up to 14 votes, each of which
  the keyboard can reach.

## The code

site/src/rules has the rules, as plain functions. Start with sitting.stet, which is all that the whip
enters, and book.stet, which adds the pairs and the leave that she has agreed to. site/src/desk.stet
holds the open day, and every change goes through it. site/src/views draws it. Each file's tests and
styles are beside it, and site/src/helpers has what the page tests share.

In the code, a `Pairing` is a pair's agreement to miss one vote, and an `Agreement` has several of its
votes. In the same way, a `Grant` is a member's leave for one vote, and a `Leave` has several. An
`Answer` is all that a member is told of their requests. A lobby is one side of a vote.

The page uses Stet's look, icons, data tables, dialogs, toasts, tabs, menus, tooltips, shortcuts,
combobox, file button and undo. It does without these parts.

- The board isn't an **extra/data_table**. The threads between partners need every row drawn, at one
  height and in one order, so it can't be sorted, windowed or turned into cards.
- The notices aren't **toasts**. A toast is one run of text, with no lines to scroll through, and it
  would cover the controls for as long as it stayed.
- There's no **extra/panes**, since the list of pairs has no use for more width, and goes under the
  board on a phone.
- There's no **extra/sortable**, since votes are ordered by their times.
- A handover doesn't use **the combobox**. A pick has to stay chosen while its warnings are read, with
  the others' votes still in view, and radio buttons do that without a phone's keyboard.
- A vote's rebels aren't a **MultiSelect**. Each member has three possible positions, which a table
  shows for the whole day at once.
