// The notices of ended pairs and leave, and of slips that are out of date.
import icons { Icon }
import ../desk
import ../rules/notice { Notice }

pub view Notices(id: HtmlName, notices: [Notice]) {
  live newest = notices.first()?.id

  task show_newest {
    restart on @newest

    Window.scroll(id, 0, 0)
  }

  if notices.is_empty() { return }
  <section id={id} class="notices screen-only" aria-label="Notices" tabindex="0">
    for notice in notices {
      <div class="notice" role="alert">
        <header>
          <Icon name={icons.triangle_alert}/>
          <h2>{notice.heading}</h2>
          <button class="small" on.click={desk.dismiss(notice.id)}>"Dismiss"</button>
        </header>
        <ul>
          for i, line in notice.lines key i { <li>{line}</li> }
        </ul>
      </div>
    }
  </section>
}
