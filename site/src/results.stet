// The card that ends a single trip.
import ./address
import ./count { CountCard, copy_link }
import ./game

pub view Results() {
  live street = game.current_address()

  <CountCard
    aria-label="The count"
    docket="{@street.route.title}, No. {@street.seed}"
    outcome="survived"
    figures={Tally}
    on.close={game.show_title()}
  >
    <div class="choices">
      <button class="primary" on.click={game.play(address.anywhere_on(@street.route))}>
        "New street"
      </button>
      <button on.click={game.retry()}>"Same street"</button>
      <button on.click={await copy_link(@street.link(), "street")}>"Copy link"</button>
      <button on.click={game.show_title()}>"Menu"</button>
    </div>
  </CountCard>
}

view Tally() {
  live tally = game.trip.tally

  <dl class="tally">
    <div><dt>"Broken keys"</dt><dd>"{game.piano_keys.broken()}"</dd></div>
    <div><dt>"Crashes"</dt><dd>"{@tally.crashes}"</dd></div>
    <div><dt>"Doors hit"</dt><dd>"{@tally.doors_hit}"</dd></div>
    <div><dt>"Close calls"</dt><dd>"{@tally.saves}"</dd></div>
    <div><dt>"Boards fed"</dt><dd>"{@tally.feeds}"</dd></div>
    <div><dt>"Seconds"</dt><dd>"{@tally.seconds.to_fixed(0)}"</dd></div>
  </dl>
}
