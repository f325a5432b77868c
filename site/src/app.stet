// A whip's pairing book, for one day of votes.
import icons { Icon }
import widgets/toasts
import ./views/dialogs { Dialogs }
import ./views/pairing_screen { PairingScreen }

view Page() {
  <div class="app">
    <header class="bar">
      <h1><Icon name={icons.scale}/>"Paired Off"</h1>
    </header>
    <main><PairingScreen/></main>
    <Dialogs/>
    <toasts.ToastList/>
  </div>
}
