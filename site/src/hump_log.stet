// Every hump that the cart rode, in a table.
import fields
import extra/data_table
import widgets/dialog
import ./rules/run { Run }

data Entry { hump: Int, leg: Int, side: Int, ideal: Int, held: Int, error: Int, spilled: Int }
Entry is fields.Fields

fn entries(legs: [Run]) -> List<Entry> {
  var all = List<Entry>()
  for leg, run in legs {
    for i, loss in run.losses() {
      hump = run.humps[i]
      all.push(Entry {
        hump: all.size + 1,
        leg: leg + 1,
        side: hump.side + 1,
        ideal: hump.ideal,
        held: hump.held,
        error: hump.error(),
        spilled: loss,
      })
    }
  }

  all
}

// All the columns have to fit across a phone.
table column_width(is_narrow: Bool, shows_leg: Bool) -> data_table.Width {
  true  | true  => 48
  true  | false => 52
  false | true  => 74
  false | false => 86
}

pub view HumpLog(legs: [Run], shows_leg: Bool, on.close) {
  var width = column_width(Window.matches_media("(max-width: 44rem)"), shows_leg)
  live columns = [
    data_table.column("hump", "Hump", width: @width),
    data_table.column("leg", "Leg", width: @width),
    data_table.column("side", "Side", width: @width),
    data_table.column("ideal", "Ideal", width: @width),
    data_table.column("held", "Held", width: @width),
    data_table.column("error", "Error", width: @width),
    data_table.column("spilled", "Spill", width: @width),
  ].filter(column => shows_leg or column.field != "leg")
  live table = data_table.table(entries(legs), entry => "{entry.hump}", @columns, is_paged: false)

  <dialog.Dialog
    class="hump-log"
    class.with-legs={shows_leg}
    aria-label="Hump by hump"
    on.close={on.close()}
  >
    <h2>"Hump by hump"</h2>
    <p class="muted">"Holds and errors are in milliseconds, and spills are in ml."</p>
    <data_table.Table table={@table} label="Humps" cards={false} style.max-height="60dvh">
      view cell(entry, field) {
        match field {
          "side" => <span class="side-dot side-{entry.side}">"{entry.side}"</span>
          "error" if entry.error > 0 => "+{entry.error}"
          else => "{@table.cell_text(entry, field)}"
        }
      }
    </data_table.Table>
    <footer><button autofocus on.click={on.close()}>"Close"</button></footer>
  </dialog.Dialog>
}
