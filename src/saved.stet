// The expedition as it's kept between runs. Reading it tests all of the claims on its types, so an
// edited file can't strand a camel or promise a jar twice.
import io
import json { Json }
import ./expedition { Expedition }
import ./report { Report }

pub data Saved {
  played_to: Moment,  // Any time since then is still to be played.
  expedition: Expedition,
  untold: Report = Report {},  // This is added to the next report of an absence.
}

pub Saved is Json { is_saved = true }

// Whatever is saved passes the reader's tests, and reads back as it was.
pub proof fn reads_back(saved: Saved) {
  claim not (json.decode_saved<Saved>(json.encode(saved)) fails json.Error { .. })
  claim if json.decode_saved<Saved>(json.encode(saved)) returns found { found == saved }
}

pub const file_name = "expedition.json"

// Returns none if there's no expedition in this folder yet.
pub fn load(folder: io.Folder) -> Saved? {
  contents = folder.read(file_name) catch io.Error { reason: :missing, .. } { return none }
  json.decode_saved<Saved>(contents)
}

pub fn Saved.save(self, folder: io.Folder) { folder.save(file_name, json.encode(self)) }
