// What a day's stars take, which shows before the walk and after it.
import ./days { Day }
import ./kept
import ./stars { Stars }

pub view Goals(day: Day) {
  <section class="goals" aria-label="Goals">
    <ol>
      for i, goal in day.star_goals() key i {
        <li><Stars earned={i + 1}/><span class="goal">"{goal} Suns"</span></li>
      }
    </ol>
    <p>"Your rival, the old hand, makes {day.par} on day {day.number}."</p>
    if kept.ledger.value.best(day.number) is some(best) { <p>"Your best is {best}."</p> }
  </section>
}
