// The clerk's personnel file, which is all that outlasts a reload.
import json { Json }
import storage

data Record { most_directed: Int = 0, is_muted: Bool = false }
Record is Json

live record = storage.slot("personnel", Record {})

pub live most_directed = @record.value.most_directed
pub live is_muted = @record.value.is_muted

pub fn note_score(directed: Int) {
  if directed <= @most_directed { return }
  @record.change(it => it.most_directed = max(it.most_directed, directed))
}

pub fn toggle_sound() { @record.change(it => it.is_muted = not it.is_muted) }
