// The ovens side by side, each with its rounds from the first down to the last.
import icons { Icon }
import ../plan
import ../rules/oven { Oven }
import ../rules/timetable { Firing }
import ../wording
import ./round_card { RoundCard }

pub view Board() {
  <div class="board">
    for number, oven in plan.kitchen.ovens key number {
      <OvenColumn number={number} oven={oven} firings={plan.firings[number]}/>
    }
  </div>
}

view OvenColumn(number: Size, oven: Oven, firings: [Firing]) {
  <section class="oven" aria-label={oven.model.name}>
    <header class="panel-title">
      <h2>{oven.model.name}</h2>
      <small>
        {oven.model.shelves.with_noun("shelf", "shelves")}
        if oven.model.has_steam { " · steam" } else { " · no steam" }
      </small>
    </header>
    for round, firing in firings key round {
      <div class="gap"><Changeover firing={firing} is_first={round == 0}/></div>
      <RoundCard oven_number={number} oven={oven} round={round} firing={firing}/>
    }
  </section>
}

view Changeover(firing: Firing, is_first: Bool) {
  live is_heating = firing.celsius > firing.changeover.from_celsius

  <p class="changeover" class.heating={@is_heating}>
    <Icon name={if @is_heating { icons.flame } else { icons.wind }}/>
    {wording.changeover(firing, is_first)}
  </p>
}
