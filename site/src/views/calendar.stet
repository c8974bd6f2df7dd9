// The days of the week, marked with how each night went.
import ../rules/week { Day }
import ../session

pub view Calendar() {
  <ol aria-label="The week">
    for day in Day.all {
      lost = session.game.nights.get(Int(day)).map(night => night.loot.size)
      <li
        class.today={day == session.game.day and lost is none}
        class.safe={lost == 0}
        class.robbed={(lost else 0) > 0}
      >
        {day.short_label()}
        if lost is some(count) {
          if count == 0 { " ✓" } else { " −{count}" }
        }
      </li>
    }
  </ol>
}
