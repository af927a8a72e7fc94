// Every hump that the cart rode, in a table.
import fields
import extra/data_table
import widgets/dialog
import ./rules/run { Run }

data Entry { hump: Int, side: Int, ideal: Int, held: Int, error: Int, spilled: Int }
Entry is fields.Fields

fn entries(run: Run) -> List<Entry> {
  losses = run.losses()
  List.filled_by(losses.size, i => {
    hump = run.humps[i]
    Entry {
      hump: i + 1,
      side: hump.side + 1,
      ideal: hump.ideal,
      held: hump.held,
      error: hump.error(),
      spilled: losses[i],
    }
  })
}

pub view HumpLog(run: Run, on.close) {
  // All six columns have to fit across a phone.
  var width: data_table.Width = if Window.matches_media("(max-width: 44rem)") { 52 } else { 86 }
  live columns = [
    data_table.column("hump", "Hump", width: @width),
    data_table.column("side", "Side", width: @width),
    data_table.column("ideal", "Ideal", width: @width),
    data_table.column("held", "Held", width: @width),
    data_table.column("error", "Error", width: @width),
    data_table.column("spilled", "Spill", width: @width),
  ]
  live table = data_table.table(entries(run), entry => "{entry.hump}", @columns, is_paged: false)

  <dialog.Dialog class="hump-log" aria-label="Hump by hump" on.close={on.close()}>
    <h2>"Hump by hump"</h2>
    <p class="muted">"Holds and errors are in milliseconds, and spills are in ml."</p>
    <data_table.Table table={@table} label="Humps" cards={false} style.max-height="60dvh">
      view cell(entry, field) {
        match field {
          "side" => <span class="side-dot side-{entry.side}">"{entry.side}"</span>
          "error" if entry.error > 0 => "+{entry.error}"
          else => "{@table.cell_text(entry, field)}"
        }
      }
    </data_table.Table>
    <footer><button autofocus on.click={on.close()}>"Close"</button></footer>
  </dialog.Dialog>
}
