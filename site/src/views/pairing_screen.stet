// The main screen: how the day stands, the board, and the pairs.
import icons { Icon }
import ../desk
import ../rules/papers
import ./board { Board }
import ./dialogs
import ./outlook { Outlook }
import ./side_lists { SideLists }

pub view PairingScreen() {
  <div class="pairing">
    <header class="screen-head">
      <Summary/>
      <div class="row">
        <button on.click={dialogs.open(:vote(none))}><Icon name={icons.plus}/>"Add vote"</button>
        <button on.click={dialogs.open(:request(none, none))}>
          <Icon name={icons.plus}/>"Add request"
        </button>
      </div>
    </header>
    if desk.timetable.is_empty() and desk.book.sitting.members.all(it => it.requests.is_empty()) {
      <FirstSteps/>
    } else {
      <Board/>
    }
    <SideLists/>
  </div>
}

view FirstSteps() {
  <div class="sheet first-steps">
    <h3>"A clean order paper"</h3>
    <ol>
      <li>"Add each of the day's votes, with its time and the parties' lines."</li>
      <li>"Add each request to be away, from both sides of the House."</li>
      <li>"Mark any rebels, under Positions."</li>
      <li>"Confirm the pairs that are proposed, and print the slips and the recall list."</li>
    </ol>
    <button class="primary" on.click={dialogs.open(:vote(none))}>"Add the first vote"</button>
  </div>
}

view Summary() {
  live asking = papers.all_answers(desk.book)
  live leaving = @asking.count(answer => answer.verdict() == :may_leave)

  <div role="status">
    <h2>
      if @asking.is_empty() {
        "Nobody has asked to be away"
      } else {
        "{@leaving} of {@asking.size.with_noun("member", "members")} may leave"
      }
    </h2>
    <Outlook/>
  </div>
}
