// The last card of a tour.
import fields
import extra/data_table
import widgets/dialog
import ./address
import ./controls
import ./game
import ./results { Count, copy_link }
import ./rules/tour { Ending, Tour }

table reason(ending: Ending) -> Str {
  :by_choice      => "You ended the tour."
  :missed_curtain => "You missed the curtain."
  :last_key       => "The last key broke."
}

pub view Finale(tour: Tour, ending: Ending) {
  <dialog.AlertDialog
    class="results tour-card"
    aria-label={reason(ending)}
    on.close={game.show_title()}
    on.keydown={controls.ignore_held_key(event)}
  >
    <div>
      <p class="docket">"Tour No. {tour.number}"</p>
      <Count outcome="working"/>
    </div>
    <div>
      <p class="ending">
        <span>{reason(ending)}</span>
        <span class="purse">"Purse ${tour.purse}"</span>
      </p>
      <Ledger tour={tour}/>
    </div>
    <div class="choices">
      <button class="primary" on.click={game.play_tour(address.any_tour())}>"New tour"</button>
      <button on.click={game.retry()}>"Same tour"</button>
      <button on.click={await copy_link(address.link_to_tour(tour.number), "tour")}>
        "Copy link"
      </button>
      <button on.click={game.show_title()}>"Menu"</button>
    </div>
  </dialog.AlertDialog>
}

data Entry { street: Int, keys: Int, fee: Text, repairs: Text }
Entry is fields.Fields

const headings = [("street", "Street"), ("keys", "Keys"), ("fee", "Fee"), ("repairs", "Repairs")]

// No piano can do 120 meters in ten seconds, so the streets never run past the table's first page.
view Ledger(tour: Tour) {
  live entries = List.filled_by(tour.legs.size, i => {
    leg = tour.legs[i]
    Entry {
      street: i + 1,
      keys: leg.working,
      fee: "${leg.fee.total()}",
      repairs: "${leg.repairs()}",
    }
  })

  live columns = headings.map(
    ((field, label)) => data_table.column(field, label, sortable: false, numeric: true)
  )
  live ledger = data_table.table(@entries, entry => "{entry.street}", @columns)

  <data_table.Table table={@ledger} label="The tour's streets" cards={false} class="ledger"/>
}
