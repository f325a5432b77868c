# Paired Off

A pairing book for the whip of an invented parliament. Two members who would vote opposite ways can
both miss a vote without moving its margin. This page takes both parties' requests to be away,
proposes such pairs across a day of votes, and shows who may leave. Where a vote is safe enough, the
whip can also grant leave without a pair.

It runs in the browser with no server, and keeps the day in the browser's storage. It's written in
Stet, whose pages are experimental, and it has been tried only in Chromium.

    stet run --watch                  # serves it at http://127.0.0.1:8080
    stet prove --thorough             # proves the claims
    stet test --thorough --scripts    # runs the tests, some of them in Chromium

## Using it

It opens on an example day. The menu under the day's title starts a new one, or sets the day's safety
margin.

- **Pairing** has the votes across the top, each with its head count, and the members who want to be
  away down the side. Accept or decline the pairs and the leave that are proposed beside it, or break
  a pair. Click a vote to edit it, bar it or give it its own safety margin. Click a member to change
  their requests, to choose their partner by hand, to hand their place in a pair to a colleague, or
  to grant or withdraw their leave.
- **Positions** is where you mark who will rebel or abstain.
- **Slips** and **Recall list** are for printing. The list carries any warning of an upset result.

A thread joins the two members of each pair. A vote with more than five pairs gives both members the
pair's number instead. Point at a pair, on the board or in the list, to pick out its thread.

A title that doesn't fit the two lines of its heading on the board shows its start on the first, and
an ellipsis and its end on the second. Point at it to read it whole.

Where a vote is named by its time, its title is added if another vote has that time. Where a screen
reader is given only its title, its time is added if another vote has that title. Titles that differ
only in spacing or invisible characters read the same.

The question before a break opens with its warnings in view, and its votes scroll above its buttons.
The focus starts on Keep the pair, so Enter alone breaks nothing.

An edit that ends pairs leaves a notice above every screen, with a line for each pair and the votes
that it lost. So does an edit, a break or a handover that ends leave, with a line for each member.
The newest comes first, and a member's sheet repeats those of the edits made in it. A notice stays
until it's dismissed, its edit is undone, the day is replaced or the page is reloaded. Redo brings it
back. It belongs to the tab that made the edit, so nothing that another tab does removes it. It's
never printed.

Adding or editing a vote, or changing a position, also leaves a notice if it newly recalls someone who
had a slip. Each has a line saying that their slip is out of date, with the votes at their new times.
It leaves out any vote for which the notice says that their pair or leave ended. A change to their
own requests gets no such line.

The last 200 changes can be undone, until the page is reloaded or another tab changes the day. A day
can be downloaded, and opened again. The form for a vote, a request, the day or its safety margin
isn't saved if another tab has changed its entries since it was opened.

If the saved day can't be read, the page warns, and offers its text to download, so that it can be
repaired and opened. The offer stays in every tab until it's discarded, which the page asks about
first. If another day becomes unreadable, it takes the earlier one's place.

## Leave without a pair

- **The safety margin** is a whole number from 1 to 999. The day can have one, and any vote its own
  instead. A vote with neither allows no leave. The example, new days and older saved days have none.
- **A vote's spare** is its full-House margin, less its safety margin, less everyone in the full
  House's winning lobby who is on leave, or goes regardless with no pair. Absences from the losing
  lobby add nothing. Each unbarred vote with a safety margin shows its spare, or how far short it is.
- **Leave** is for one member, of either lobby, and one vote. It's allowed just when they'd otherwise
  be recalled, the vote isn't barred, and its spare afterwards is 0 or more. They're then away in the
  count and off the recall list. For verdicts and slips, it's as good as a pair.
- **Pairs come first,** and are proposed as if nobody had leave. Confirming one replaces its members'
  leave for its votes, with no notice. Breaking it doesn't bring that back.
- **Leave is proposed** only for members with no proposed pair. They're taken with the fewest recalls
  first, and then in the board's order. First comes each whose recalls can all be lifted, alongside
  those before, and then the rest, for whichever votes still fit. Once someone's leave is declined or
  withdrawn, none is proposed for them until it's allowed.
- **Leave ends** if its vote is barred, removed or left with no safety margin, or if its member
  wouldn't otherwise be recalled. Then, while a vote's spare is below 0, the winning lobby's leave
  ends, latest granted first. If that isn't enough, all leave for the vote ends. The notice has a line
  for each member, and the question before a break says whose leave would end. Undo brings it back,
  but reversing the change by hand doesn't.
- Leave, its order and the safety margins are saved, downloaded and undone with the day. A file with
  leave that these rules don't allow is refused.

The owner gave those rules, and has agreed to these readings of them.

- Someone whose leave was declined or withdrawn is listed as passed over. They can still be granted
  leave by hand, and that doesn't take them off the list. Only Allow does.
- A vote that a full House would tie has no winning lobby. It's short by its whole safety margin, so
  it allows no leave.
- A recall on a barred vote counts among a member's recalls, and can't be lifted.
- A notice lists members in the order that their leave was granted.

## Handing over a place in a pair

- **Hand over…** is beside each confirmed pair on a member's sheet, in either party. It offers the
  members of their party who asked to miss any of the pair's votes, in the board's order, each with
  the votes that they'd take over. If there's nobody, it says so.
- **The colleague takes over those votes,** with the same partner, and the first member keeps the pair
  for any others. So the partner stays paired for every vote. Nobody's requests change.
- **The new pair is confirmed at once,** even if it was kept apart, and joins any that those two
  have. The old pair isn't kept apart, or listed in a notice.
- **Choosing a colleague shows each vote that they'd take over,** as a break does: its count now and
  afterwards, and whether the first member is recalled or stays away. Any warnings are above those
  votes, and are brought into view.
- A handover happens whole or not at all, and one Undo reverses it.

The owner gave those rules, and has agreed to these readings of them.

- **The brief's two rules come first.** A colleague doesn't take over a vote for which they're already
  paired, or on which they'd abstain or vote with the partner. The first member keeps it. A colleague
  who is left with no vote isn't offered.
- The new pair replaces the colleague's leave for its votes, with no notice, as any pair does. The
  first member isn't given that leave.
- A handover can change a result if either member goes regardless, and can end others' leave if the
  first one does. Choosing a colleague shows those warnings, and the whip decides. Leave that ends gets
  its usual notice.
- If the old pair was kept apart already, since a proposal of more votes for it was declined, it stays
  so until it's allowed.

## What was decided where the brief is silent

The owner has decided all of these.

- A pair needs one member from each party. So a rebel can pair with a rebel across the floor, but not
  with a loyal colleague.
- A pair that only brings a lost vote up to a tie is wanted. It's proposed, with a warning beside it.
- A member with no pair for a vote is recalled, and the count assumes that they come. There are three
  exceptions. Someone who would abstain needs no pair, even on a barred vote. The whip can grant
  leave, within a safety margin. And a request can say that its member goes even without a pair, as
  to hospital.
- The last two are the only absences that move a margin, and only going regardless can change a
  result. Two who go regardless can cancel by luck, and then pairing just one can change it. The page
  warns of that beside the pair, and lets the whip decide.
- A member misses a vote at the minute that they leave, but not at the minute that they're back. A
  day runs from 00:00 to 23:59.
- The expected result is that of a full House. A tie is a result of its own, with no casting vote.
- A party has 1 to 999 seats. Members who aren't named attend every vote, and follow the line.
- Two names are one member's if they differ only in capitals, spacing or invisible characters. The
  marks ' ‘ and ’ count as one, and so do the letters I, İ, ı and i. A name keeps the spelling that was
  first entered.
- That has limits. "Weiß" and "Weiss" are one name, so they can't both be members. Other look-alikes,
  such as a Latin and a Cyrillic A, may make two members.
- A saved day that already has two spellings of a name keeps both members, and can be changed.
- If an edit stops a pair from counting for a vote, the pair ends for that vote and the whip is told.
  Undo brings it back. Reversing the edit by hand doesn't, so it has to be confirmed again.
- A pair that was broken or declined isn't proposed again until it's allowed.
- A result comes first. If any choice of further pairs, none of them kept apart, would give a vote its
  expected result, the proposals do. Failing that, they bring it to a tie if any choice would. This
  outranks pairing two members who both go regardless, and every other preference.
- Within that, a vote gets as many pairs as it can. When partners are scarce, they go first to those
  who leave regardless. Next, as a rule of thumb, come those whose whole request can be met.
- Letting the most members leave is only a rule of thumb. With bars or declined pairs, a partner can
  go to someone who must come back anyway, while a colleague stays. No result suffers, and the whip
  can pair them by hand.

## Open questions

These are the programmer's readings, which the owner hasn't yet seen.

- In a saved day with two spellings of a name, a request goes to the one that's typed. A new day that
  keeps the members' names keeps only the first.
- Moving a vote that someone was already recalled for isn't a new recall. So it leaves no notice,
  though their printed slip has the old time.

## What's proved

These hold for every day that can be entered or read. All but the last are about the answers that the
rules work out. That the page asks for the right answer, and shows it, is only tested. The claims are
in the files named, which are in site/src/rules unless a folder is given.

### Pairs and counts

- **A pair only counts for a vote on which its members would take opposite sides.** Both must have
  asked to miss it, and it mustn't be barred. An edit ends a pair for just the votes where that's no
  longer so. (house.stet, book.stet)
- **Nobody is paired twice for the same vote.** A pair that keeps these first two rules is never
  refused. If several votes or pairs are confirmed at once, all of them are, or none. (book.stet)
- **Margins are exact head counts.** Each seat follows its party's line, unless its member is marked
  otherwise. It's left out just when that member is paired, is on leave or goes regardless. The seats
  in a vote's picture add up to the same count. (tellers.stet, count.stet, chamber.stet)
- **Only absences without a pair move a margin.** Where nobody goes regardless, no choice of pairs or
  leave changes a result. (margins.stet)
- **Breaking a pair lists every vote that it affects,** with the count before and after, allowing for
  any leave that would end. On any other vote, neither the count nor anyone's attendance changes.
  (effects.stet)
- **Confirming a pair, or handing one over, changes no result unannounced.** A vote is marked as
  restored just when it would get its expected result back, and as upset just when it would get any
  other new result. (effects.stet)
- **The proposed pairs can all be confirmed together, and doing so upsets no result.** A vote that has
  its expected result keeps it. One that has lost it stays as it is, gets it back, or gets as far as a
  tie. No pair that's kept apart is proposed. Confirming only some of them isn't covered.
  (propose.stet)

### Leave

- **A vote with anyone on leave keeps its expected result by at least its safety margin,** whichever
  of those away without a pair turn up. Nobody has leave for a barred vote. (book.stet, margins.stet)
- **Nobody is both paired and on leave for a vote.** That confirming a pair keeps all other leave is
  only tested. (book.stet, margins.stet)
- **Each spare is exact, and leave is allowed just when the rules say:** its member is recalled, and
  the vote's spare would still be 0 or more. Several grants at once are all made, in order, or none
  is. That such a batch is never wrongly refused is only tested, and so is the reason that a sheet
  gives for a refusal. (margins.stet, book.stet)
- **An edit, a break or a handover ends just the leave that it must,** the winning lobby's latest
  first. The rest keeps its order. (safety.stet, book.stet)
- **The rules allow all of the proposed leave together.** None is for someone who has a proposed pair,
  or is passed over. (propose_leave.stet)

### Handing over

- **The partner across the floor stays paired for every vote that they were paired for.** Just the
  votes that are handed over go to the new pair, and no other pair gains or loses one. No request
  changes, and nor does any other vote's count. (book.stet, handover.stet, effects.stet)
- **Each vote that's handed over is listed first,** with its count before and after, allowing for any
  leave that would end or be replaced. (effects.stet)
- **A handover happens whole or not at all.** It takes the new pair off the list of those kept apart,
  and leaves the rest of that list alone. That one Undo reverses it is only tested. (book.stet)
- **Every colleague who could take over a vote is offered, once, with just those votes.** That's
  anyone in the member's party who asked to miss it, would vote as the member would, and has no pair
  for it. No offer is then refused. Their order is only tested. (handover.stet)

### What the whip and the members are told

- **Everyone who asks to be away gets one row on the board, and the right answer for each vote.** They
  may miss it if they're paired, are on leave or would abstain. Otherwise they're away unpaired if
  they go regardless, and recalled if not. A vote's recall list has just those who are recalled.
  (papers.stet, board.stet)
- **Each of them gets one slip,** unless they asked to miss some votes and may miss none. So both
  members of a pair get one, and so does anyone on leave. Nobody is recalled or counted on for a vote
  that their slip permits. (papers.stet)
- **The list behind a notice is exact.** It has each pair that an edit ended, and each member whose
  leave ended, once, with just the votes that they lost. Leave that a pair replaced isn't listed.
  (effects.stet)
- **No change to a vote or a position newly recalls someone who had a slip, unannounced.** Just one of
  the notice's lists has them for that vote: the ended pairs, the ended leave or the slips that are out
  of date. That the last has nobody who isn't newly recalled is only tested. (effects.stet)
- **Where votes are named by their times, two that differ in time or title never get the same name.**
  That doesn't cover the board's headings, where two long titles can be cut to read alike, or the
  names for a screen reader. (naming.stet)

### The saved day

- **A day stays well formed.** No name or title is blank, no two members share a name, and no party
  has more named members than seats. A member's requests don't overlap, and nobody is a rebel on a
  vote that's just been added. (sitting.stet)
- **The text of a saved day reads back as the same day.** That the browser keeps it isn't proved.
  (book.stet)
- **A day that couldn't be read is never discarded without a yes to a question.** But a later
  unreadable day takes its place, with no question. That nothing else loses it is only tested. This
  proof rests on Stet's experimental model of a page. (site/src/app.stet)

### Where the proofs stop

- The counts assume that both members of each pair stay away, and that everyone who is recalled comes.
- A slip is right for the day as it stands. A later change can make a printed one wrong, and there's
  only a notice if an edit ended a pair, if leave ended, or if a vote or a position newly recalled
  its member.
- Proposing nothing would meet the claims about proposals. Which pairs and leave are proposed, and in
  what order, is only tested.
- The proofs compare names ignoring capitals and the space at either end. That a name is refused if it
  only looks like another, or looks blank, is only tested. A saved day that holds such a name is still
  read.
- It isn't proved that the page never panics, or runs out of memory.

## What's checked as it runs

- A saved day or a file is checked each time that it's read, and is refused if it breaks either of
  the first two rules, has leave that isn't allowed, or isn't well formed. That includes a position
  on a vote that's yet to be added. A position on a vote that was removed, or a pair kept apart whose
  member was, is let through, since the page has saved such days and no count depends on them.
- The forms refuse a blank name or title. The rules require that of them, and check it on each call
  where it isn't proved.

## What's only tested

- How good the proposals are, and so that they save every vote that can be saved. On small generated
  days, each vote comes as near to its expected result as trying every choice of pairs finds. Within
  that, it gets as many pairs, and leaves as few away unpaired. On close votes, that holds whichever
  proposal is confirmed first. Those days have eight named members and four votes, and some have
  members with several requests and dissents, or votes at the same minute. On days with no rebels,
  bars or other constraints, the proposals let as many of the government's members leave as any choice
  could. Otherwise that's a rule of thumb.
- Which leave is proposed. On such days, it's compared with a slow model that follows the owner's
  words, and so are granting, ending and reading leave. That pairs are proposed as if nobody had leave
  is tested on them too, and so are the offers of a handover, and the leave that it ends.
- The order of the board's rows and of the pairs, the threads and numbers that join partners, and
  where each dot sits in a vote's picture.
- That a long title is cut in the middle, by where its two lines lie. The browser draws the ellipsis,
  so that was only looked at in pictures.
- The notices, on generated runs of edits, Undo, Redo, dismissing and replacing the day. The offer of
  an unreadable day, on generated runs of damage, changes, reloads and discards in two tabs, and with
  storage full.
- That the keyboard's focus is in view on the board and among the positions, in four sizes of window.
- That the warnings of a break or a handover are in view, and that the keyboard reaches each of its
  votes, with up to 14 votes in four sizes of window.
- All that the page draws and does: the board, the forms, the slips, the recall list, saving, Undo and
  two tabs at once. On generated days, the counts, spares, verdicts, warnings, proposed leave, slips,
  recall list and break dialog are read back and compared with the rules. Leave on the last three is
  only tried on fixed days. A handover's votes are read back on generated days with leave, and its
  warnings on fixed ones. The largest day that's tested has 650 seats, 12 votes and 80 requests.
  Printing is tested with the browser's print styles, and not on paper.

## The code

site/src/rules has the rules, as plain functions. site/src/desk.stet holds the open day, and every
change goes through it. site/src/views draws it. Each file's tests and styles are beside it.

The page uses Stet's look, icons, data tables, dialogs, toasts, tabs, menus, tooltips, shortcuts,
combobox, file button and undo. It leaves these parts:

- **extra/data_table, for the board alone.** The threads between partners need every row drawn, at
  one height and in one order, so the board can't be sorted, windowed or turned into cards.
- **Toasts, for the notices of what ended.** A toast is one run of text, with no lines to scroll
  through, and it would cover the controls for as long as it stayed.
- **extra/panes.** The list of pairs has no use for more width, and goes under the board on a phone.
- **extra/sortable.** Votes are ordered by their times, so there's nothing to drag.
- **The combobox, for choosing who takes over a place.** A pick has to stay chosen while its warnings
  are read, with the others' votes still in view, and radio buttons do that without a phone's keyboard.
- **MultiSelect, for a vote's rebels.** Each member has three possible positions, which a table shows
  for the whole day at once.
