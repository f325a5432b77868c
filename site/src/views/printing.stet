// The heading of a screen that's meant for paper. It isn't printed itself.
import icons { Icon }
import ../desk
import ./outlook { Outlook }

pub view PrintHead(title: Str, button: Str, is_empty: Bool) {
  live waiting = desk.proposed.size + desk.proposed_leave.size

  <header class="screen-head screen-only">
    <div>
      <h2>{title}</h2>
      <p class="muted">
        if desk.book.grants.is_empty() and desk.proposed_leave.is_empty() {
          "Only confirmed pairs count here."
        } else {
          "Only confirmed pairs and granted leave count here."
        }
        if @waiting > 0 {
          " {@waiting.with_noun("proposal is", "proposals are")} still waiting."
        }
      </p>
      <Outlook/>
    </div>
    <button class="primary" disabled={is_empty} on.click={Window.print()}>
      <Icon name={icons.printer}/>{button}
    </button>
  </header>
}
