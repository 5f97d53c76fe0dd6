// Keeps statements about many fabrics quick, whatever Postgres's statistics say.
import error
import server/db { Tx }

// Searching fewer ids than this for each row is quicker than planning the statement again.
const many_fabrics = 1000

// Runs a statement that has `fabric_id = any({fabric_ids})`. A plan that Postgres has kept may go
// through all the ids for each row, where a fresh one would hash them.
pub fn for_fabrics<T>(
  edit tx: Tx,
  fabric_ids: [Int],
  send: fn(edit Tx) -> T fails error.Error,
) -> T {
  is_large = fabric_ids.size >= many_fabrics
  if is_large { set_plan_cache_mode(edit tx, "force_custom_plan") }
  found = send(edit tx)
  if is_large { set_plan_cache_mode(edit tx, "auto") }
  found
}

// This lasts until the transaction ends.
fn set_plan_cache_mode(edit tx: Tx, mode: Str) {
  _ = tx.one<Text>("select set_config('plan_cache_mode', {mode}, true)")
}
