// A plan as text, for the browser's storage or a file.
import json
import ./kitchen { Kitchen }

// Decoding refuses a plan that breaks the claims on its types, such as trays that can't share being
// in one round, or two with one id. That leaves just the size of the ids.
pub fn read(text: Str) -> Kitchen? {
  plan = try json.try_decode<Kitchen>(text)
  if plan.trays().all(tray => u32.of(tray.id) is not none) { plan } else { none }
}
