// The stored data, and the rules that every change to it has to pass.
import server/saved_state { Tx }
import server/store

// Ids appear in paths and in the names of downloads, so each has only one spelling.
pub type PipelineId = Text
  where 1 <= it.size <= 64 and it.bytes.all(byte => byte is 'a'..='z' | '0'..='9' | '-'),
    "must be 1 to 64 lower-case letters, digits and hyphens"

pub type PipelineName = Text where 1 <= it.size <= 200
pub data Pipeline { name: PipelineName }

pub type State { pub pipelines: store.Table<Text, Pipeline> = store.Table() }
pub State is store.Tables

pub const database = saved_state.Database<State>.new()

pub State is saved_state.Stored {
  keeps_members = true

  fn rules(before: State, after: State, edit tx: Tx) {
    // A new table won't compile until it's listed here.
    State { pipelines } = after

    pipelines_stay = pipelines.all_changes(before.pipelines, (id, _, _) => pipelines.has(id))
    tx.guard_rule("a pipeline is never removed", pipelines_stay)
  }
}
