// A planner for a teaching kitchen, where many trays share a few ovens.
import ./plan
import ./rules/clock
import ./views/bench { Bench }
import ./views/board { Board }
import ./views/pastry { Pastry }
import ./views/warning_list { WarningList }

view Page() {
  live lesson = plan.kitchen.lesson

  <div class="app">
    <header class="masthead">
      <Pastry picture={:croissant} class="logo"/>
      <hgroup>
        <h1>"Oven Slots"</h1>
        <p>"{@lesson.title} · {clock.span(@lesson.opens, @lesson.closes)}"</p>
      </hgroup>
    </header>
    <main class="planner">
      <aside><Bench/><WarningList/></aside>
      <Board/>
    </main>
  </div>
}
