// Keeps a design in a JSON file.
import io
import json { Json }
import sha256
import ./app
import ./design { Design, Joints, Stock }
import ./fitting { Fitting }
import ./geometry { Length, Pair }
import ./layout { Layout, Opening }
import ./refusal { Refusal }

// `outside` and the stock's depth are those of the boards. The alcove follows from the fitting.
data Saved {
  outside: Pair<Length>,
  thickness: Length,
  stock: Stock,
  openings: List<Opening>,
  joints: Joints,
  fitting: Fitting = Fitting {},
}

Saved is Json { is_saved = true }

pub data Problem { message: Text }

pub fn encode(design: Design) -> Text {
  Design { layout, stock, joints, fitting, .. } = design
  Layout { outside, thickness, openings } = layout
  json.encode(Saved { outside, thickness, stock, openings, joints, fitting }) + "\n"
}

// A file may have been edited by hand, so it's held to the same rules as any change.
fn decode(bytes: [u8]) -> Design {
  saved = json.decode_saved<Saved>(bytes)
  layout = Layout.of(saved.outside, saved.thickness, saved.openings)
  Design.of(layout, saved.stock, saved.joints, saved.fitting)
}

// What this run knows of its file.
pub type Store {
  // What this run read from the file or last wrote to it, unless it has tried another since.
  pub readonly design: Design? = none,
  // The hash of the only contents that it may replace, which are those that it read or last wrote.
  // It's none once the file has been found changed, since even the same contents would then be
  // someone else's work.
  replaceable: [u8; 32]?,
}

pub fn Store.open(path: Path) -> Store {
  bytes = io.read(path) catch e {
    if e.reason is :missing {
      // Another copy may be starting too, and be the first to save the design that both begin with.
      return Store { replaceable: sha256.sha256(encode(app.starting_design())) }
    }

    fail Problem { message: "can't read {e}" }
  }

  design = decode(bytes) catch e {
    reason: Text = match e {
      json.Error(error) => "{error}"
      Refusal(refusal) => refusal.message
    }

    fail Problem { message: "that file doesn't hold a valid design: {reason}" }
  }

  Store { design, replaceable: sha256.sha256(bytes) }
}

// Refuses to write over what someone else has saved in the meantime. If that's this very design,
// there's nothing to write.
pub fn Store.save(edit self, path: Path, design: Design) {
  if @design == design { return }

  text = encode(design)
  hash = sha256.sha256(text)
  @design = none
  var may_write = false
  io.update(path, contents => {
    may_write = contents is not some(bytes) or @replaceable == sha256.sha256(bytes)
    if not may_write {
      @replaceable = none
      if contents != text.bytes {
        fail Problem { message: "another program has changed the file" }
      }
    }

    copy text.bytes
  }) catch io.Error(error) {
    // A save that fails may still have been written. Only looking now can tell, since later the
    // same contents may be another copy's.
    if may_write and is_in_file(path, text) { @replaceable = hash }
    fail Problem { message: "{error}" }
  }

  if may_write { self = Store { design, replaceable: hash } }
}

// False if the file can't be read, since it's then not known to hold this text.
fn is_in_file(path: Path, text: Str) -> Bool {
  bytes = io.read(path) catch _ { return false }
  bytes == text.bytes
}
