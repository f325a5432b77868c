// A vote's heading on the board, with its count and a picture of the chamber.
import icons { Icon }
import ../desk
import ../rules/chamber
import ../rules/clock
import ../rules/count
import ../rules/house { Vote }
import ../rules/naming
import ./dialogs

pub view VoteCard(vote: Vote) {
  live tally = count.tally(desk.book, vote)
  live expected = count.full_house(desk.book.sitting, vote)
  live spare = desk.book.spare(vote)
  live name = naming.by_title(desk.book.sitting, vote)

  <div class="vote-card" class.upset={count.is_upset(desk.book, vote)}>
    <div class="when">
      <time>{clock.show(vote.time)}</time>
      if vote.is_barred {
        <span class="barred"><Icon name={icons.lock}/>"No pairs"</span>
      }
    </div>
    <button
      class="plain title"
      aria-label={@name}
      data-tip="Edit “{@name}”"
      on.click={dialogs.open(:vote(vote))}
    >
      <FittedTitle title={vote.title}/>
    </button>
    <Chamber vote={vote}/>
    <div class="tally">
      <span><small>"Aye "</small>"{@tally.ayes}"</span>
      " "
      <span>"{@tally.noes}"<small>" No"</small></span>
    </div>
    <div class="result">{@tally.describe()}</div>
    <div class="expected">
      if @tally.margin() == @expected.margin() {
        "Margin holds"
      } else {
        "Full House {@expected.ayes}–{@expected.noes}"
      }
    </div>
    if @spare is some(spare) {
      <div class="spare" class.short={spare < 0}>
        if spare < 0 { "{-spare} short" } else { "Spare {spare}" }
      </div>
    }
  </div>
}

// Votes on one bill often differ only at the end of their titles, so a long one loses its middle.
// Only the browser knows what fits, so vote_card.css decides whether the end is shown.
view FittedTitle(title: Str) {
  <span class="measure" dir="auto" data-title={title}>
    <span class="fitted">
      <span class="title-start">{title}</span>
      <span class="title-end"><span data-title={title}></span></span>
    </span>
  </span>
}

view Chamber(vote: Vote) {
  live seats = chamber.seats(desk.book, vote)
  live total = @seats.size
  live dots = chamber.dots(@total)

  <svg class="chamber" viewBox="-1.12 -1.12 2.24 1.24" aria-hidden="true">
    for i, seat in @seats key i {
      dot = @dots.get(i) else continue
      <circle
        class="{seat.side.name} {seat.position.name}"
        class.away={seat.is_away}
        cx={dot.x}
        cy={dot.y}
        r={dot.radius}
        stroke-width={dot.radius * 0.35}
      />
    }
  </svg>
}
