// A slip for each student, to print and cut apart.
import icons { Icon }
import ../plan
import ../rules/bookings { Booking }
import ../rules/clock
import ../rules/slips { Slip }
import ../rules/tray { Tray }
import ../wording
import ./pastry { Pastry }
import ./warning_list { WarningIcon }

pub view SlipSheet() {
  live all = slips.for_class(plan.kitchen.trays())

  <header class="screen-bar">
    if @all.is_empty() {
      <p>"There are no slips yet. Add a tray, and its student gets one."</p>
    } else {
      <p>"{@all.size.with_noun("slip", "slips")}, with the first student to start first."</p>
      <button class="primary" on.click={Window.print()}>
        <Icon name={icons.printer}/>"Print the slips"
      </button>
    }
  </header>
  <div class="slips">
    for i, slip in @all key i { <StudentSlip slip={slip}/> }
  </div>
}

view StudentSlip(slip: Slip) {
  <article class="slip" aria-label={slip.student}>
    <header>
      <h2>{slip.student}</h2>
      <p class="start">
        <small>"Start mixing at "</small><strong>{clock.text(slip.starts)}</strong>
      </p>
    </header>
    for tray in slip.trays { <Method tray={tray}/> }
  </article>
}

view Method(tray: Tray) {
  <section>
    <h3><Pastry picture={tray.picture}/>{tray.pastry}</h3>
    <ol>
      for i, timed in slips.timed_steps(tray) key i {
        <Line time={timed.starts}>
          "{timed.step.name} "
          <small>
            {clock.length(timed.step.minutes)}
            if timed.step.kind == :waiting { ", hands free" }
          </small>
        </Line>
      }
      <Line time={tray.ready.from}>
        "Ready " <small>"can wait until {clock.text(tray.ready.until)}"</small>
      </Line>
      if plan.booked.get(tray.id) is some(booking) { <OvenLines booking={booking}/> }
    </ol>
    if not plan.booked.has(tray.id) {
      <p class="caution"><Icon name={icons.circle_alert}/>"No oven yet. Ask before you start."</p>
    }
    for i, warning in plan.all_warnings key i {
      if warning.involves(tray.id) {
        <p class="caution">
          <WarningIcon warning={warning}/>{wording.warning(warning, plan.kitchen.lesson)}
        </p>
      }
    }
  </section>
}

view OvenLines(booking: Booking) {
  live bake = booking.bake

  <Line time={@bake.goes_in}>
    <b>"In: {booking.place()} "</b>
    <small class="setting">
      "{booking.celsius}°C"
      if booking.has_steam { " with steam" }
      if booking.oven_shut_until is some(time) { ", door shut until {clock.text(time)}" }
    </small>
  </Line>
  if @bake.is_turned() { <Line time={@bake.turn_time()}><b>"Turn"</b></Line> }
  <Line time={@bake.comes_out}><b>"Out"</b></Line>
}

view Line(time: Int, children: view()) {
  <li><span class="time">"{clock.text(time)} "</span><span>children()</span></li>
}
