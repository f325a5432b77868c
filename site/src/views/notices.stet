// The notices of ended pairs and leave, and of slips that are out of date.
import icons { Icon }
import ../desk { Notice }

pub view Notices(id: HtmlName, notices: [Notice]) {
  live newest = notices.first()?.id

  task show_newest {
    restart on @newest

    Window.scroll(id, 0, 0)
  }

  if notices.is_empty() { return }
  <section id={id} class="notices screen-only" aria-label="Notices" tabindex="0">
    for notice in notices {
      <div class="notice" role="alert">
        <header>
          <Icon name={icons.triangle_alert}/>
          <h2>{heading(notice)}</h2>
          <button class="small" on.click={desk.dismiss(notice.id)}>"Dismiss"</button>
        </header>
        <ul>
          for i, line in notice.pairs + notice.leave + notice.slips key i { <li>{line}</li> }
        </ul>
      </div>
    }
  </section>
}

fn heading(notice: Notice) -> Text {
  if notice.slips.is_empty() { return what_ended(notice) }
  slips = "{notice.slips.size.with_noun("slip", "slips")} out of date"
  if notice.pairs.is_empty() and notice.leave.is_empty() { return slips }
  "{what_ended(notice)}; {slips}"
}

fn what_ended(notice: Notice) -> Text {
  pairs = notice.pairs.size.with_noun("pair", "pairs")
  members = notice.leave.size.with_noun("member", "members")
  if notice.leave.is_empty() { return "{pairs} ended" }
  if notice.pairs.is_empty() { return "Leave ended for {members}" }
  "{pairs} ended, and leave for {members}"
}
