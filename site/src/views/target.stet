// A place where the tray in hand could go. It says what would come of putting it there.
import icons { Icon }
import ../carry
import ../hand
import ../plan
import ../rules/forecast
import ../rules/kitchen { Spot }
import ../rules/tray { Tray }
import ../wording

pub view Target(tray: Tray, spot: Spot) {
  live outcome = forecast.of_move(plan.kitchen, tray.id, spot)
  live summary = wording.forecast(@outcome, tray)
  live (tone, icon) = match @outcome {
    :refused(_) => ("refused", icons.ban)
    :allowed(_, troubles) if not troubles.is_empty() => ("risky", icons.triangle_alert)
    :allowed(..) => ("clear", if spot.slot.is_new_round() { icons.plus } else { icons.check })
  }

  <button
    id={carry.element_id(spot)}
    class="plain target"
    class.aimed={carry.aimed_at == :oven(spot)}
    class.in-gap={spot.slot.is_new_round()}
    data-tone={@tone}
    aria-label={wording.spot(spot, plan.kitchen)}
    aria-description={@summary}
    on.click={hand.put_down(spot)}
  >
    <Icon name={@icon}/>
    <span>
      if spot.slot.is_new_round() and @tone != "refused" { "New round: " } {@summary}
    </span>
  </button>
}
