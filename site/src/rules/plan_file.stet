// A plan as text, for the browser's storage or a file.
import json
import ./kitchen { Kitchen }

// Decoding refuses a plan that breaks the claims on its types, such as trays that can't share being
// in one round. That leaves just the ids, which have to differ, and leave room for the next one.
pub fn read(text: Str) -> Kitchen? {
  plan = try json.try_decode<Kitchen>(text)
  ids = plan.trays().map(tray => tray.id)
  if Set.of(ids).size == ids.size and ids.all(id => u32.of(id) is not none) { plan } else { none }
}
