// A whip's pairing book, for one day of votes.
import icons { Icon }
import ./desk
import ./views/vote_card { VoteCard }

view Page() {
  <div class="app">
    <header class="bar">
      <h1><Icon name={icons.scale}/>"Paired Off"</h1>
    </header>
    <main class="row">
      for vote in desk.timetable { <VoteCard vote={vote}/> }
    </main>
  </div>
}
