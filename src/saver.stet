// Keeps a chart in its file: when it's saved, what may be overwritten, and when to warn that it
// isn't safe. Other programs may remove or replace the file at any time.
import io
import extra/term_ui as ui
import ./chart_file { decode, encode }
import ./document { Document }
import ./drawing { Drawing }

const save_interval = 250ms

// Any save that succeeds leads to `saved`. One that fails leads to `in_doubt` if it had begun to
// write or the file was in doubt already, and otherwise to `refused`. Nothing else changes the
// state.
type FileState =
  // There was no file to open, and no save has been tried.
  | unmade
  // The file held this drawing when it was last looked at.
  | saved(Frozen<Drawing>)
  // The last save failed before it had changed anything.
  | refused(reason: Text)
  // The file may read back correctly and still not be on the disk, so it has to be written again.
  | in_doubt(reason: Text)

pub type Saver {
  path: Path,
  state: FileState,

  // The only contents that may be overwritten: what the file was opened or last written with, and
  // each version that `save` has been given since. Such a version is the student's own
  // however it got there, whether by a write that seemed to fail or from another program.
  own_versions: List<List<u8>>,
}

// What the screen says about saving. It's `off` for a scratch chart, which has no Saver.
pub type Saving = off | on | failed(reason: Text)

data ChangedElsewhere {}

ChangedElsewhere is Shown {
  fn text(self) -> LogLine { "another program has changed the file" }
}

// Returns the file's drawing too, which is a new one if the file is missing.
pub fn Saver.open(take path: Path) -> (Saver, Drawing) {
  contents = io.read(path) catch io.Error { reason: :missing, .. } {
    return (Saver { path, state: :unmade, own_versions: [] }, Drawing.new())
  }

  drawing = decode(contents)
  (Saver { path, state: :saved(Frozen.of(drawing)), own_versions: [contents] }, drawing)
}

pub fn Saver.status(self) -> Saving {
  match @state {
    :unmade | :saved(_) => :on
    :refused(reason) | :in_doubt(reason) => :failed(reason)
  }
}

// Call this in every frame. A failure only shows in `status`, so the student can go on drawing.
pub fn Saver.autosave(edit self, document: Document) {
  if @is_due(document.kept) and ui.every("save", save_interval) {
    @save(document.kept) catch _ {}
  }
}

// A save that failed is tried again until one succeeds, even if its edit has been undone.
fn Saver.is_due(self, drawing: Frozen<Drawing>) -> Bool {
  match @state {
    :unmade => drawing.value != Drawing.new()
    :saved(held) => drawing != held
    :refused(_) | :in_doubt(_) => true
  }
}

// The file may have gone or been replaced since it was looked at, so this saves even if that isn't
// due. Only a new chart that was never edited makes no file, so long as its name is still free.
pub fn Saver.save_at_end(edit self, document: Document) {
  if @state is :unmade and document.is_untouched() and not io.exists(@path) { return }
  @save(document.kept)
}

// If this succeeds, the file has just been seen to hold the drawing, or been given it.
pub fn Saver.save(edit self, drawing: Frozen<Drawing>) {
  contents = encode(drawing.value).into_bytes()
  _ = @own_versions.push_unique(contents)
  var is_in_doubt = @state is :in_doubt(_)

  // Looking first spares a file that can't be written, or that was laid out by hand.
  if is_in_doubt or not @file_holds(drawing.value) {
    io.update(@path, found => {
      if found is some(bytes) and not @is_own(bytes) { fail ChangedElsewhere {} }
      is_in_doubt = true
      contents
    }) catch e {
      @state = if is_in_doubt { :in_doubt("{e}") } else { :refused("{e}") }
      fail e
    }

    @own_versions = [contents]
  }

  @state = :saved(drawing)
}

fn Saver.is_own(self, contents: [u8]) -> Bool { @own_versions.any(own => own == contents) }

// Whatever can't be read as a chart is left for the update to report. A pipe isn't read, since that
// could wait for ever.
fn Saver.file_holds(self, drawing: Drawing) -> Bool {
  (io.stat(@path)?.kind == :file and decode(io.read(@path)) == drawing) catch _ { false }
}
