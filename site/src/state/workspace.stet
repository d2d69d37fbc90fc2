// The set that's being worked on, which is saved in the browser.
import storage
import ../art/generate { generated_set }
import ../rules/pairs { IconId }

const first_visit_seed = 2

live saved = storage.slot("icon-set", generated_set(first_visit_seed))

pub live set = @saved.value

pub fn name_of(id: IconId) -> Text { @set.icons.get(id)?.name else "" }
