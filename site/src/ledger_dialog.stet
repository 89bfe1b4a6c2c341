// The days that have been played, and a way to any other.
import extra/data_table
import widgets/dialog
import ./days { DayNumber }
import ./game
import ./kept
import ./opening
import ./stars { Stars }

pub view LedgerDialog(on.close) {
  var wanted: DayNumber? = game.day.number

  // Each width has room for the heading and its sorting arrow.
  live columns = [
    data_table.column("day", "Day", width: 86),
    data_table.column("suns", "Best", width: 70, numeric: true),
    data_table.column("par", "Rival", width: 74, numeric: true),
    data_table.column("stars", "Stars", width: 74),
  ]
  live table = data_table.table(
    kept.ledger.value.entries,
    entry => "{entry.day}",
    @columns,
    default_sort: "day",
    is_paged: false,
  )

  fn go_to(day: DayNumber) {
    opening.open_day(day)
    on.close()
  }

  <dialog.Dialog class="ledger" aria-label="Ledger" on.close={on.close()}>
    <h2>"Ledger"</h2>
    <data_table.Table
      table={@table}
      label="Best results"
      empty="Finish a day in Suns, and it's written here."
      cards={false}
      style.max-height="45dvh"
    >
      view cell(entry, field) {
        match field {
          "day" => <button class="link" on.click={go_to(entry.day)}>"Day {entry.day}"</button>
          "stars" => <Stars earned={entry.stars}/>
          else => "{@table.cell_text(entry, field)}"
        }
      }
    </data_table.Table>
    <form on.submit={if @wanted is some(day) { go_to(day) }}>
      <label>
        "Day to play"
        <input inputmode="numeric" value={edit @wanted}/>
        <small>"A day's news is the same for everyone, so send a friend its number."</small>
      </label>
      <footer>
        <button type="button" on.click={on.close()}>"Close"</button>
        <button class="primary" disabled={@wanted is none}>"Go"</button>
      </footer>
    </form>
  </dialog.Dialog>
}
