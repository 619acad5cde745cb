// What happens at each hall of a tour: the count, the fee and the tuner.
import ./count { CountCard }
import ./game
import ./rules/itinerary { time_allowed }
import ./rules/tour { Tour, pay_per_key, pay_per_second, price_of_mending }

pub view Hall(tour: Tour) {
  // Escape does nothing here, since the player has to choose whether to go on.
  <CountCard
    class="tour-card"
    aria-label="Hall {tour.hall()}"
    docket="Tour No. {tour.number}, hall {tour.hall()}"
    outcome="working"
  >
    <div>
      <Takings tour={tour}/>
      <Tuner tour={tour}/>
    </div>
    <div class="choices">
      <button class="primary" on.click={game.go_to_next_hall()}>
        "Next hall " <small>"({time_allowed(tour.hall() + 1).seconds()} seconds)"</small>
      </button>
      <button on.click={game.end_tour()}>"End tour"</button>
    </div>
  </CountCard>
}

view Takings(tour: Tour) {
  leg = tour.legs.last() else return

  <dl class="tally">
    <div>
      <dt>"{leg.working.with_noun("key", "keys")} at ${pay_per_key}"</dt>
      <dd>"${leg.fee.for_keys}"</dd>
    </div>
    <div>
      <dt>"{leg.seconds_left.with_noun("second", "seconds")} at ${pay_per_second}"</dt>
      <dd>"${leg.fee.for_time}"</dd>
    </div>
    <div><dt>"Fee"</dt><dd>"${leg.fee.total()}"</dd></div>
    <div><dt>"Purse"</dt><dd class="purse">"${tour.purse}"</dd></div>
  </dl>
}

view Tuner(tour: Tour) {
  live most = tour.mendable()

  // A button that's disabled can't keep the focus. From the group, Tab goes on to the next hall.
  fn mend(count: Size) {
    if count == @most { Window.focus("tuner") }
    game.mend(count)
  }

  <div id="tuner" class="choices tuner" role="group" aria-label="The tuner" tabindex="-1">
    <p role="status">"{tour.keys.broken()} broken. The tuner asks ${price_of_mending} a key."</p>
    <button disabled={@most == 0} on.click={mend(1)}>"Mend one"</button>
    <button disabled={@most == 0} on.click={mend(@most)}>
      "Mend {@most.with_noun("key", "keys")} for ${price_of_mending * @most}"
    </button>
  </div>
}
