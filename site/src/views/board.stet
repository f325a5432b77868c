// The board has the votes across the top, and the members who want to be away down the side.
import ../desk
import ../rules/board { Row, Thread }
import ../rules/house { Side, Vote }
import ../rules/pairings { Pair }
import ../rules/papers { Answer }
import ./cell { Cell }
import ./dialogs
import ./vote_card { VoteCard }

pub view Board() {
  live rows = board.rows(desk.book)

  <div
    class="board"
    role="region"
    aria-label="Pairing board"
    tabindex="0"
    style.--votes={desk.timetable.size}
  >
    <table>
      <thead>
        <tr>
          <td class="corner"><Legend/></td>
          for vote in desk.timetable { <th scope="col"><VoteCard vote={vote}/></th> }
        </tr>
      </thead>
      <tbody>
        for row in @rows key row.identity() {
          match row {
            :heading(side) => <PartyRow side={side} rows={@rows}/>
            :member(answer) => <MemberRow answer={answer}/>
          }
        }
      </tbody>
    </table>
  </div>
}

// The threads all hang from the first row, and reach down over the others.
view PartyRow(side: Side, rows: [Row]) {
  live party = desk.book.sitting.party(side)
  live numbers = board.numbers(rows, desk.confirmed + desk.proposed)

  <tr class="party {side.name}">
    <th scope="row">
      <div class="line">
        <div>
          <b>{@party.name}</b>
          <small>"{@party.seats.with_noun("seat", "seats")} · {side.label}"</small>
        </div>
      </div>
    </th>
    for vote in desk.timetable {
      <td class.barred={vote.is_barred}>
        <div class="line party-line">
          "Line: {vote.line(side).label}"
          if side == :government { <Threads vote={vote} rows={rows} numbers={@numbers}/> }
        </div>
      </td>
    }
  </tr>
}

view MemberRow(answer: Answer) {
  member = answer.member

  <tr class="member {member.side.name}" data-member={member.name}>
    <th scope="row">
      <div class="line">
        <div>
          <button class="plain name" on.click={dialogs.open(:member(member.id))}>
            <b>{member.name}</b>
          </button>
          <small>{member.requests.map(request => request.span.describe()).join(", ")}</small>
        </div>
        <span class="verdict {answer.verdict().name}">{answer.verdict().label}</span>
      </div>
    </th>
    for vote in desk.timetable {
      <td class.barred={vote.is_barred}>
        <div class="line"><Cell member={member} vote={vote}/></div>
      </td>
    }
  </tr>
}

// In the drawing's units, a row is this high, and its dot is this far from the column's edge.
// board.css and cell.css give the same lengths in rem, at 16 units each.
const row_height = 40
const dot_x = 36

// Any more threads than this would run together. So a busier column gives both members of each pair
// its number instead, and draws only the thread of the pair that's picked out.
const max_lanes = 5

view Threads(vote: Vote, rows: [Row], numbers: Map<Pair, Int>) {
  live threads = board.threads(rows, numbers, vote.id, desk.confirmed, desk.proposed)
  live is_busy = @threads.size > max_lanes

  <svg class="threads" viewBox="0 0 {dot_x} {row_height}" aria-hidden="true">
    for thread in @threads {
      <g
        class.proposed={not thread.is_confirmed}
        class.lit={desk.spotlight == thread.pair}
        class.dim={desk.spotlight is some(pair) and pair != thread.pair}
      >
        if not @is_busy or desk.spotlight == thread.pair {
          <path class.proposed={not thread.is_confirmed} d={outline(thread, @threads.size)}/>
        }
        if @is_busy {
          <Tag number={thread.number} row={thread.from}/>
          <Tag number={thread.number} row={thread.to}/>
        }
      </g>
    }
  </svg>
}

// A pair's number, beside a member's dot.
view Tag(number: Int, row: Size) {
  middle = row * row_height + row_height / 2

  <rect x="4" y={middle - 8} width="23" height="16" rx="8"/>
  <text x="15.5" y={middle}>"{number}"</text>
}

// A bracket with round corners, from one member's dot to the other's.
fn outline(thread: Thread, lanes: Size) -> Text {
  top = thread.from * row_height + row_height / 2
  bottom = thread.to * row_height + row_height / 2
  lane = if lanes > max_lanes { 0 } else { thread.lane }
  x = dot_x - 14 - min(lane * 7, lane * 20 / max(1, lanes - 1))
  "M{dot_x} {top} H{x + 8} Q{x} {top} {x} {top + 8} V{bottom - 8} Q{x} {bottom} {x + 8} {bottom} H{dot_x}"
}

view Legend() {
  <p class="hint">
    "Two members who would vote opposite ways can both miss a vote, and its margin holds."
  </p>
  <ul class="legend">
    <li><i class="solid"></i>"Confirmed pair"</li>
    <li><i class="dashed"></i>"Proposed pair"</li>
    <li><i class="tag">"7"</i>"Pair number"</li>
    <li><i class="seat"></i>"In the House"</li>
    <li><i class="seat hollow"></i>"Away"</li>
  </ul>
}
