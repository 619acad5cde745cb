// The last card of a tour.
import browser
import fields
import icons { Icon }
import extra/data_table
import ./address
import ./count { CountCard, copy_link }
import ./game
import ./rules/tour { Ending, Tour }

table reason(ending: Ending) -> Str {
  :by_choice      => "You ended the tour."
  :missed_curtain => "You missed the curtain."
  :last_key       => "The last key broke."
}

fn paid_by(halls: Int) -> Text {
  if halls == 0 { "No hall paid a fee." } else { "{halls.with_noun("hall", "halls")} paid a fee." }
}

pub view Finale(tour: Tour, ending: Ending) {
  <CountCard
    class="tour-card"
    aria-label={reason(ending)}
    docket="Tour No. {tour.number}"
    outcome="working"
    on.close={game.show_title()}
  >
    <div>
      <p class="ending">
        <span>{reason(ending)}</span>
        <span class="purse">"Purse ${tour.purse}"</span>
      </p>
      <p class="halls-paid">{paid_by(tour.halls_paid())}</p>
      <Ledger tour={tour}/>
    </div>
    <div class="choices">
      <button class="primary" on.click={game.play_tour(address.any_tour())}>"New tour"</button>
      <button on.click={game.retry()}>"Same tour"</button>
      <button on.click={await copy_link(address.link_to_tour(tour.number), "tour")}>
        "Copy link"
      </button>
      <button on.click={game.show_title()}>"Menu"</button>
    </div>
  </CountCard>
}

data Entry { street: Int, keys: Int, fee: Text, repairs: Text }
Entry is fields.Fields

const headings = [("street", "Street"), ("keys", "Keys"), ("fee", "Fee"), ("repairs", "Repairs")]

// No piano can do 120 meters in ten seconds, so the streets never run past the table's first page.
view Ledger(tour: Tour) {
  var has_more_above = false
  var has_more_below = false

  live entries = List.filled_by(tour.legs.size, i => {
    leg = tour.legs[i]
    Entry {
      street: i + 1,
      keys: leg.working,
      fee: "${leg.fee.total()}",
      repairs: "${leg.repairs()}",
    }
  })

  live columns = headings.map(
    ((field, label)) => data_table.column(field, label, sortable: false, numeric: true)
  )
  live ledger = data_table.table(@entries, entry => "{entry.street}", @columns)

  // The heights are rounded and the position isn't, so a pixel either way doesn't count.
  fn measure(box: HTMLElement) {
    @has_more_above = box.scroll_top > 1.0
    @has_more_below = F64(box.scroll_height - box.client_height) - box.scroll_top > 1.0
  }

  fn watch(box: HTMLElement) {
    ResizeObserver(_ => measure(box)).observe(box)
    box.on_scroll(_ => measure(box))
  }

  <data_table.Table
    table={@ledger}
    label="The tour's streets"
    cards={false}
    class="ledger"
    on.mount={watch(element)}
  />

  // A phone shows no scroll bar until it's scrolled.
  if @has_more_below or @has_more_above {
    <p class="scroll-hint">
      <Icon name={if @has_more_below { icons.arrow_down } else { icons.arrow_up }}/>
      "Scroll {if @has_more_below { "down" } else { "up" }} for all {tour.legs.size} streets"
    </p>
  }
}
