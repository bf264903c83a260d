// Keeps a design in a JSON file.
import io
import json { Json }
import sha256
import ./design { Design, Joints, Stock }
import ./fitting { Fitting }
import ./geometry { Length, Pair }
import ./layout { Layout, Opening }
import ./refusal { Refusal }

// `outside` and the stock's depth are those of the boards. The alcove follows from the fitting.
data Saved {
  outside: Pair<Length>,
  thickness: Length,
  stock: Stock,
  openings: List<Opening>,
  joints: Joints,
  fitting: Fitting = Fitting {},
}

Saved is Json { is_saved = true }

pub data Problem { message: Text }

pub fn encode(design: Design) -> Text {
  Design { layout, stock, joints, fitting, .. } = design
  Layout { outside, thickness, openings } = layout
  json.encode(Saved { outside, thickness, stock, openings, joints, fitting }) + "\n"
}

// A file may have been edited by hand, so it's held to the same rules as any change.
fn decode(bytes: [u8]) -> Design {
  saved = json.decode_saved<Saved>(bytes)
  layout = Layout.of(saved.outside, saved.thickness, saved.openings)
  Design.of(layout, saved.stock, saved.joints, saved.fitting)
}

type Hash = [u8; 32]

// Where a copy of the program stands with its file. `own` is the hash of the only contents that it
// may replace, which are those that it read or last wrote.
type Standing =
  // It read or wrote this design, and hasn't tried to save another since.
  | saved(design: Design, own: Hash)
  // The file is new, or the last save failed.
  | unsaved(own: Hash)
  // It has found the file changed. From then on, even its old contents are someone else's work.
  | displaced

pub type Store { standing: Standing }

pub data Opened { design: Design, store: Store }

// It's none if there's no such file.
pub fn open(path: Path) -> Opened? {
  bytes = io.read(path) catch e {
    if e.reason is :missing { return none }
    fail Problem { message: "can't read {e}" }
  }

  design = decode(bytes) catch e {
    reason: Text = match e {
      json.Error(error) => "{error}"
      Refusal(refusal) => refusal.message
    }

    fail Problem { message: "that file doesn't hold a valid design: {reason}" }
  }

  Opened { design, store: Store { standing: :saved(design, sha256.sha256(bytes)) } }
}

// The starting design counts as its own, since another copy may be starting too, and save it first.
pub fn Store.for_new_file(starting: Design) -> Store {
  Store { standing: :unsaved(sha256.sha256(encode(starting))) }
}

pub fn Store.has_saved(self, design: Design) -> Bool {
  @standing is :saved(last, _) and last == design
}

fn Store.own(self) -> Hash? {
  match @standing {
    :saved(_, own) | :unsaved(own) => own
    :displaced => none
  }
}

// Refuses to write over what someone else has saved in the meantime. If that's this very design,
// there's nothing to write.
pub fn Store.save(edit self, path: Path, design: Design) {
  if @has_saved(design) { return }

  text = encode(design)
  attempt = try_to_replace(path, @own(), text)
  @standing = match attempt {
    :written => :saved(design, sha256.sha256(text))
    :failed_but_written(_) => :unsaved(sha256.sha256(text))
    :failed(_) => if @own() is some(own) { :unsaved(own) } else { :displaced }
    :not_own => :displaced
  }

  match attempt {
    :written => {}
    :failed_but_written(error) | :failed(error) => fail Problem { message: "{error}" }
    :not_own => confirm(path, text) catch io.Error(error) { fail Problem { message: "{error}" } }
  }
}

type Attempt = written | failed_but_written(io.Error) | failed(io.Error) | not_own

data NotOwn {}

// Writes the text if the file is missing, or if its contents have the hash `own`.
fn try_to_replace(path: Path, own: Hash?, text: Str) -> Attempt {
  var has_begun = false  // An io.Error doesn't say whether it came before the writing began.
  io.update(path, contents => {
    if contents is some(bytes) and own != sha256.sha256(bytes) { fail NotOwn {} }
    has_begun = true
    copy text.bytes
  }) catch e {
    return match e {
      NotOwn(_) => :not_own
      // Only looking now can tell, since later the same contents may be another copy's.
      io.Error(error) if has_begun and is_in_file(path, text) => :failed_but_written(error)
      io.Error(error) => :failed(error)
    }
  }

  :written
}

// Fails unless someone else has saved this very text. An update that changes nothing doesn't write
// the file, but it does sync it, which they may not have.
fn confirm(path: Path, text: Str) {
  io.update(path, contents => {
    if contents != text.bytes {
      fail Problem { message: "another program has changed the file" }
    }

    copy text.bytes
  })
}

// False if the file can't be read, since it's then not known to hold this text.
fn is_in_file(path: Path, text: Str) -> Bool {
  bytes = io.read(path) catch _ { return false }
  bytes == text.bytes
}
