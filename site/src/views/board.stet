// The ovens side by side, each with its rounds from the first down to the last.
import icons { Icon }
import ../hand
import ../plan
import ../rules/clock
import ../rules/kitchen { Spot }
import ../rules/oven { Oven, Slot }
import ../rules/timetable { Firing }
import ../wording
import ./round_card { RoundCard }
import ./target { Target }

pub view Board() {
  <div class="board">
    for number, oven in plan.kitchen.ovens key number {
      <OvenColumn number={number} oven={oven} firings={plan.firings[number]}/>
    }
  </div>
}

view OvenColumn(number: Size, oven: Oven, firings: [Firing]) {
  <section class="oven" aria-label={oven.model.name}>
    <header class="panel-title">
      <h2>{oven.model.name}</h2>
      <small>
        {oven.model.shelves.with_noun("shelf", "shelves")}
        if oven.model.has_steam { " · steam" } else { " · no steam" }
      </small>
    </header>
    for round, firing in firings key round {
      <Gap oven={number} round={round}><Changeover firing={firing} is_first={round == 0}/></Gap>
      <RoundCard oven_number={number} oven={oven} round={round} firing={firing}/>
    }
    <Gap oven={number} round={firings.size}>
      <p class="last-word">
        if firings.last() is some(last) {
          "Off at {clock.text(last.ends)}"
        } else {
          "Pick up a tray to start a round here."
        }
      </p>
    </Gap>
  </section>
}

// The space before a round, or after the last. While a tray is held, it offers a new round.
view Gap(oven: Size, round: Size, children: view()) {
  <div class="gap">
    if hand.held is some(tray) {
      <Target tray={tray} spot={Spot { oven, slot: Slot.gap(round) }}/>
    } else {
      children()
    }
  </div>
}

view Changeover(firing: Firing, is_first: Bool) {
  live is_heating = firing.celsius > firing.changeover.from_celsius

  <p class="changeover" class.heating={@is_heating}>
    <Icon name={if @is_heating { icons.flame } else { icons.wind }}/>
    {wording.changeover(firing, is_first)}
  </p>
}
