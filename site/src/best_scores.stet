// Each pool's best score, which the browser keeps.
import storage
import ./rules/history { Record }
import ./rules/rewards { keep_best }
import ./rules/shore { Shore }

live saved = storage.slot("best", Map<Shore, Int>())

pub live are_unreadable = @saved.is_unreadable

pub fn of(shore: Shore) -> Int? { @saved.value.get(shore) }
pub fn file(finished: Record) { @saved.change(it => keep_best(edit it, finished)) }
