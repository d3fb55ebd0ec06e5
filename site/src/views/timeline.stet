// A chart of the lesson, with each oven's temperature and a lane for each of its shelves.
import ../plan
import ../rules/clock
import ../rules/moment { Axis }
import ../rules/oven { Oven }
import ../rules/timetable { Bake, Firing }
import ../rules/warnings

pub view Timeline(axis: Axis, time: Int) {
  // The ovens share one scale, so that their graphs can be compared.
  live hottest =
    plan.firings.flatten().map(firing => firing.celsius).max() else timetable.room_celsius

  <div class="chart">
    <div class="overlay">
      for mark in axis.from..=axis.until by axis.step {
        <span class="mark" style.left="{axis.percent(mark)}%">
          <small>{clock.face(mark)}</small>
        </span>
      }
      <span class="playhead" style.left="{axis.percent(time)}%"></span>
    </div>
    for number, oven in plan.kitchen.ovens key number {
      <OvenLanes oven={oven} firings={plan.firings[number]} axis={axis} hottest={@hottest}/>
    }
  </div>
  <ul class="legend">
    <li><i class="bar"></i>"Baking"</li>
    <li><i class="shut"></i>"Door stays shut"</li>
    <li><i class="window"></i>"Ready window"</li>
    <li><i class="window late"></i>"Left too long"</li>
    <li><i class="clash"></i>"Door opened too soon"</li>
  </ul>
}

view OvenLanes(oven: Oven, firings: [Firing], axis: Axis, hottest: Int) {
  live bakes = timetable.bakes_in(firings)

  <div class="oven-lanes" role="group" aria-label="Timeline of {oven.model.name}">
    <h3>{oven.model.name}</h3>
    <div class="lanes">
      <Heat firings={firings} axis={axis} hottest={hottest}/>
      for shelf in 0..oven.model.shelves {
        <div class="lane">
          for bake in @bakes key bake.tray.id {
            if bake.shelf == shelf { <Stay bake={bake} axis={axis}/> }
          }
        </div>
      }
      for i, warning in warnings.in_oven(oven, plan.kitchen.lesson) key i {
        if warning is :door(opener, opening, _) {
          <span class="clash" style.left="{axis.percent(opener.opening_time(opening))}%"></span>
        }
      }
    </div>
  </div>
}

view Heat(firings: [Firing], axis: Axis, hottest: Int) {
  <div class="heat">
    if firings.last() is some(last) {
      corners = moment.curve(firings) + [(last.ends, timetable.room_celsius)]
      <svg
        viewBox="0 0 100 {hottest - timetable.room_celsius}"
        preserveAspectRatio="none"
        aria-hidden="true"
      >
        <polygon
          points={
            corners
              .map(((time, celsius)) => "{axis.percent(time).to_fixed(2)},{hottest - celsius}")
              .join(" ")
          }
        />
      </svg>
    }
    for round, firing in firings key round {
      <small style.left="{axis.percent(firing.starts)}%">"{firing.celsius}°"</small>
    }
  </div>
}

view Stay(bake: Bake, axis: Axis) {
  live ready = bake.tray.ready

  <Stretch class="window" from={@ready.from} until={@ready.until} axis={axis}/>
  if bake.goes_in > @ready.until {
    <Stretch class="window late" from={@ready.until} until={bake.goes_in} axis={axis}/>
  }
  <Stretch class="bar" from={bake.goes_in} until={bake.comes_out} axis={axis}/>
  <Stretch class="shut" from={bake.goes_in} until={bake.tray_shut_until()} axis={axis}/>
  <Stretch
    class="name"
    from={bake.goes_in}
    until={bake.comes_out}
    axis={axis}
    data-tip="{bake.tray.title()}, {clock.span(bake.goes_in, bake.comes_out)}"
  >
    <b>{bake.tray.student}</b>
  </Stretch>
}

view Stretch(from: Int, until: Int, axis: Axis, children: view(), ...span) {
  live width = axis.percent(until) - axis.percent(from)

  <span style.left="{axis.percent(from)}%" style.width="{@width}%" ...>children()</span>
}
