// The screen where trays are given their ovens.
import browser
import ../carry
import ../hand
import ./bench { Bench }
import ./board { Board }
import ./hand_bar { HandBar }
import ./pastry { Pastry }
import ./warning_list { WarningList }

pub view Planner() {
  var root: HTMLElement? = none

  task follow_drag {
    run while carry.drag.is_lifted

    await carry.follow_in(@root else return)
  }

  <div
    class="planner"
    on.mount={@root = element}
    on.touchmove={if carry.drag.is_lifted { event.prevent_default() }}
  >
    <aside>
      <Bench/>
      <WarningList/>
      <p class="key">
        <span><i class="baking"></i>"Baking"</span>
        <span><i class="shut"></i>"Door has to stay shut"</span>
      </p>
    </aside>
    <Board/>
  </div>
  if hand.held is some(tray) {
    if carry.drag.is_lifted {
      <div
        class="carried"
        style.left="{carry.drag.pointer.x}px"
        style.top="{carry.drag.pointer.y}px"
      >
        <Pastry picture={tray.picture}/>
        {tray.student}
      </div>
    } else {
      <HandBar tray={tray}/>
    }
  }
}
