// The player's best results, which are kept in the browser.
import storage
import ./rules/progress { Progress }
import ./rules/score { Chicks }

live saved = storage.slot("progress", Progress {})
pub live progress = @saved.value

pub fn record(take key: Text, chicks: Chicks) { @saved.change(it => it.record(key, chicks)) }
