// Which dialog is open. There's only ever one.
import ../rules/book { Pair }
import ./break_dialog { BreakDialog }

pub type Subject = breaking(Pair)

var subject: Subject? = none

pub fn open(next: Subject) { @subject = next }

pub fn close() { @subject = none }

pub view Dialogs() {
  shown = @subject else return

  match shown {
    :breaking(pair) => <BreakDialog pair={pair}/>
  }
}
