// The list of squares, where the player picks one or types its number.
import fields
import extra/data_table
import widgets/dialog
import ./kettle_row { KettleRow }
import ./progress
import ./records { SquareNumber }
import ./report { on_the_clock }
import ./rules/kettles
import ./rules/plan { layout_of }
import ./session

data Listing { number: SquareNumber, plan: Text, kettles: Int, best: Int? }

Listing is fields.Fields

fn listing_of(number: SquareNumber, best: Int?) -> Listing {
  Listing {
    number,
    plan: layout_of(number).title,
    kettles: best.map(spare => kettles.earned(number, spare)) else 0,
    best,
  }
}

pub view Squares() {
  var typed = ""
  var is_refused = false
  live listings =
    progress.records.listed().map(number => listing_of(number, progress.records.best.get(number)))
  live columns = [
    ("number", "Square"), ("plan", "Plan"), ("kettles", "Kettles"), ("best", "Best"),
  ].map(((field, label)) => data_table.column(field, label, sortable: false))
  live table = data_table.table(@listings, listing => "{listing.number}", @columns)

  fn play_typed() {
    if records.read_number(@typed) is some(number) { play(number) } else { @is_refused = true }
  }

  <dialog.Dialog class="squares" aria-label="Squares" on.close={session.set_choosing(false)}>
    <header>
      <h2 tabindex="-1" autofocus>"Squares"</h2>
      <button on.click={session.set_choosing(false)}>"Close"</button>
    </header>
    <form on.submit={play_typed()}>
      <label>
        "Any square's number"
        <input
          inputmode="numeric"
          autocomplete="off"
          aria-invalid={@is_refused}
          value={edit @typed}
          on.input={@is_refused = false}
        />
      </label>
      <button class="primary">"Play"</button>
    </form>
    if @is_refused {
      <p class="danger" role="alert">"Type a whole number from 1 to 4,294,967,295."</p>
    }
    if progress.has_failed {
      <p class="danger">"This browser isn't saving your progress."</p>
    }
    if progress.has_unreadable_records {
      <p class="danger">"Some of your saved records can't be read."</p>
    }
    <data_table.Table table={@table} label="Squares and their records" cards={false}>
      view cell(listing, field) {
        match field {
          "number" => <button class="link row-link" on.click={play(listing.number)}>
            "No. {listing.number}"
          </button>
          "plan" => "{listing.plan}"
          "kettles" => <KettleRow count={listing.kettles}/>
          else => "{listing.best.map(on_the_clock) else "–"}"
        }
      }
    </data_table.Table>
    if @table.page_count > 1 { <data_table.Footer table={@table}/> }
  </dialog.Dialog>
}

fn play(number: SquareNumber) {
  session.choose(number)
  session.set_choosing(false)
}
