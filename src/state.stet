// The stored data, and the rules that every change to it has to follow.
import server/saved_state
import server/store
import ./clips { Clip }
import ./units { Name }

const max_clips = 1_000

pub type State { clips: store.Table<Name, Clip> = store.Table(max_rows: max_clips) }

pub State is store.Tables

pub const database = saved_state.Database<State>.new()

pub State is saved_state.Stored {
  fn rules(_before: State, _after: State, edit _tx: saved_state.Tx) {}
}

// Adds a clip, or replaces the one that has its name. Returns false if there's no room for it.
pub fn State.put_clip(edit self, clip: Clip) -> Bool {
  if @clips.size() >= max_clips and not @clips.has(clip.label.name) { return false }
  @clips.put(clip.label.name, clip)
  true
}

// Returns false if there's no such clip.
pub fn State.remove_clip(edit self, name: Name) -> Bool {
  if not @clips.has(name) { return false }
  @clips.remove(name)
  true
}

// In the order of their names.
pub fn State.all_clips(self) -> List<Clip> { @clips.all().values() }
