// One line on whether the day's results stand.
import icons { Icon }
import ../desk
import ../rules/count
import ../rules/house { Vote }

pub view Outlook() {
  live upset = desk.timetable.filter(vote => count.is_upset(desk.book, vote))

  if not @upset.is_empty() {
    <p class="outlook upset"><Icon name={icons.triangle_alert}/>{describe_upsets(@upset)}</p>
  } else if not desk.timetable.is_empty() {
    <p class="outlook"><Icon name={icons.shield_check}/>"Every result is as expected."</p>
  }
}

fn describe_upsets(votes: [Vote]) -> Text {
  [vote] = votes else {
    times = desk.times_of(votes.map(it => it.id))
    return "Unpaired absences change {votes.size} results, at {times}."
  }

  outcome = count.tally(desk.book, vote).outcome().name
  expected = count.full_house(desk.book.sitting, vote).outcome().name
  absent = count.unpaired_absentees(desk.book, vote).map(member => member.name).join(", ")
  "The {desk.time_of(vote)} vote would be {outcome}, not {expected}. Away unpaired: {absent}."
}
