// The heading of a screen that's meant for paper. It isn't printed itself.
import icons { Icon }
import ../desk
import ./outlook { Outlook }

pub view PrintHead(title: Str, button: Str, is_empty: Bool) {
  <header class="screen-head screen-only">
    <div>
      <h2>{title}</h2>
      <p class="muted">
        "Only confirmed pairs count here."
        if not desk.proposed.is_empty() {
          " {desk.proposed.size.with_noun("proposal is", "proposals are")} still waiting."
        }
      </p>
      <Outlook/>
    </div>
    <button class="primary" disabled={is_empty} on.click={Window.print()}>
      <Icon name={icons.printer}/>{button}
    </button>
  </header>
}
