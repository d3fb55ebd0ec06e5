// A class in a file, which someone may have edited by hand.
import ./draft { TrayDraft }
import ./rules/kitchen { Kitchen }
import ./rules/plan_file
import ./rules/tray { Tray }
import ./setup { SetupDraft }

// Why a file wasn't opened.
pub data Refused { message: Text }

// A file has to pass the forms too, so it can't bring in a name that couldn't have been typed. The
// plan that's saved in the browser isn't held to that, since refusing it would lose it.
pub fn open(text: Str) -> Kitchen {
  plan = plan_file.read(text) else fail Refused {
    message: "That isn’t a class from this page, or it has been changed to break the rules.",
  }

  check_forms(plan) catch problem {
    fail Refused {
      message: "That file has been changed in a way that the page doesn’t allow. {problem.message}",
    }
  }

  plan
}

fn check_forms(plan: Kitchen) {
  _ = SetupDraft.of(plan).applied_to(plan)

  // Each is checked as if its time were typed, since the lesson may have been shortened after a
  // blank was accepted.
  for tray in plan.trays() {
    _ = TrayDraft.of(Tray { ..tray, is_free: false }).tray(tray.id, plan.lesson)
  }
}
