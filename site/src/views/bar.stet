// The bar along the top of the page.
import icons { Icon }
import widgets/tabs
import ../desk
import ./day_menu { DayMenu }

pub table Screen | label: Str {
  pairing        | "Pairing"
  positions      | "Positions"
  slips          | "Slips"
  recall         | "Recall list"
}

pub view Bar(edit screen: Screen) {
  <header class="bar screen-only">
    <h1><Icon name={icons.scale}/>"Paired Off"</h1>
    <tabs.Tabs
      id="screens"
      class="screens"
      aria-label="Screens"
      items={Screen.all}
      selected={@screen}
      on.select={@screen = value}
    >
      view label(item) { {item.label} }
    </tabs.Tabs>
    <div class="tools">
      <DayMenu/>
      <button
        class="ghost icon"
        aria-label="Undo"
        data-tip="Undo"
        disabled={not desk.can_undo}
        on.click={desk.undo_change()}
      >
        <Icon name={icons.undo_2}/>
      </button>
      <button
        class="ghost icon"
        aria-label="Redo"
        data-tip="Redo"
        disabled={not desk.can_redo}
        on.click={desk.redo_change()}
      >
        <Icon name={icons.redo_2}/>
      </button>
    </div>
  </header>
}
