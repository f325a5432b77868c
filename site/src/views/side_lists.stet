// The lists beside the board, of pairs and of leave. Both parts take their look from
// side_lists.css.
import ../desk
import ../rules/grants { Grant, Leave }
import ../rules/pairings { Agreement, Pair }
import ./consequences { Consequences }
import ./dialogs

part side_lists_leave, side_lists_pairs

pub view SideLists() {
  <aside class="pairs" aria-label="Pairs and leave" tabindex="-1">
    <ProposedPairs/>
    <ProposedLeave/>
    <ConfirmedPairs/>
    if not desk.kept_apart.is_empty() { <KeptApart/> }
    if not desk.book.passed_over.is_empty() { <PassedOver/> }
  </aside>
}
