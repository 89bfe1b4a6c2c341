import ./days { Day }
import ./square { Square }
import ./stroll { Stroll }

var walk = Stroll(Day(1).news)

view Page() {
  <main class="dark"><Square walk={@walk}/></main>
}
