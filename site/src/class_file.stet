// A class in a file, which someone may have edited by hand.
import ./rules/kitchen { Kitchen }
import ./rules/plan_file

// Why a file wasn't opened.
pub data Refused { message: Text }

pub fn open(text: Str) -> Kitchen {
  plan_file.read(text) else fail Refused {
    message: "That isn’t a class from this page, or it has been changed to break the rules.",
  }
}
