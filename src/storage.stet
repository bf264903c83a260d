// Keeps a design in a JSON file.
import io
import json { Json }
import sha256
import ./design { Design, Joints, Stock }
import ./fitting { Fitting }
import ./geometry { Length, Pair }
import ./layout { Layout, Opening }
import ./refusal { Refusal }

// `outside` and the stock's depth are those of the boards. The alcove follows from the fitting.
data Saved {
  outside: Pair<Length>,
  thickness: Length,
  stock: Stock,
  openings: List<Opening>,
  joints: Joints,
  fitting: Fitting = Fitting {},
}

Saved is Json { is_saved = true }

pub data Problem { message: Text }

pub fn encode(design: Design) -> Text {
  Design { layout, stock, joints, fitting, .. } = design
  Layout { outside, thickness, openings } = layout
  json.encode(Saved { outside, thickness, stock, openings, joints, fitting }) + "\n"
}

// A file may have been edited by hand, so it's held to the same rules as any change.
fn decode(bytes: [u8]) -> Design {
  saved = json.decode_saved<Saved>(bytes)
  layout = Layout.of(saved.outside, saved.thickness, saved.openings)
  Design.of(layout, saved.stock, saved.joints, saved.fitting)
}

// What this run knows of its file.
pub type Store {
  // What the file holds, if that's known.
  pub readonly design: Design? = none,
  // The hashes of the contents that it may replace. A save that fails may still have been written,
  // so there can be several.
  replaceable: List<[u8; 32]> = [],
}

pub fn Store.open(path: Path) -> Store {
  bytes = io.read(path) catch e {
    if e.reason is :missing { return Store {} }
    fail Problem { message: "can't read {e}" }
  }

  design = decode(bytes) catch e {
    reason: Text = match e {
      json.Error(error) => "{error}"
      Refusal(refusal) => refusal.message
    }

    fail Problem { message: "that file doesn't hold a valid design: {reason}" }
  }

  Store { design, replaceable: [sha256.sha256(bytes)] }
}

// Refuses to write over what someone else has saved in the meantime.
pub fn Store.save(edit self, path: Path, design: Design) {
  if @design == design { return }

  text = encode(design)
  hash = sha256.sha256(text)
  @design = none
  @replaceable.push_unique(hash)
  io.update(path, contents => {
    if contents is some(bytes) and not @replaceable.has(sha256.sha256(bytes)) {
      fail Problem { message: "another program has changed the file" }
    }

    copy text.bytes
  }) catch io.Error(error) {
    fail Problem { message: "{error}" }
  }

  self = Store { design, replaceable: [hash] }
}
