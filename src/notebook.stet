// What's kept from one run to the next.
import io
import json { Json }
import settings
import ./dictionary { Dictionary }
import ./lesson { Lesson }
import ./style { Style }

pub data Notebook { winners: List<Style> = [], lessons: List<Lesson> = [] }
pub Notebook is Json { is_saved = true }

pub type Change = won(Style) | taught(Lesson) | forgot(spelling: Text)

fn Change.spelling(self) -> Text? {
  match self {
    :won(_) => none
    :taught(lesson) => lesson.spelling
    :forgot(spelling) => spelling
  }
}

spec fn is_about(change: Change, spelling: Text) -> Bool {
  change == :forgot(spelling) or (change is :taught(lesson) and lesson.spelling == spelling)
}

pub fn Notebook.apply(edit self, change: Change) {
  // No change loses a winner, or a lesson about any other word.
  claim @winners == if change is :won(style) { old @winners + [style] } else { old @winners }
  claim every lesson in old @lessons { @lessons.has(lesson) or is_about(change, lesson.spelling) }

  claim if change is :taught(lesson) { @lessons.has(lesson) }

  // No other lesson gets in, and none is left on a word that's forgotten or taught again.
  claim every lesson in @lessons {
    change == :taught(lesson)
      or ((old @lessons).has(lesson) and not is_about(change, lesson.spelling))
  }

  if change.spelling() is some(spelling) { @lessons.retain(lesson => lesson.spelling != spelling) }
  match change {
    :won(style) => @winners.push(style)
    :taught(lesson) => @lessons.push(lesson)
    :forgot(_) => {}
  }
}

pub fn Notebook.dictionary(self) -> Dictionary {
  var dictionary = Dictionary()
  for lesson in @lessons { dictionary.learn(lesson.word()) }
  dictionary
}

// The folder is made when something is first saved. A file that the player names has none to make.
pub data Shelf { file: Path, folder: Path? }

pub fn usual_shelf() -> Shelf fails settings.Invalid {
  folder = settings.path("XDG_STATE_HOME/fifth-line")
    else settings.path("HOME/.local/state/fifth-line")
    else fail settings.invalid("HOME", "it isn't set, so name a file with --notebook")
  Shelf { file: "{folder}/notebook.json", folder }
}

// Adds the notebook's name to a failure that lacks it. An io.Error on the file has it already.
pub type Unusable { file: Text, reason: LogLine }

pub Unusable is Shown {
  fn text(self) -> LogLine { "{@file}: {@reason}" }
}

fn Shelf.unusable(self, reason: LogLine) -> Unusable { Unusable { file: @file.display(), reason } }

pub fn Shelf.load(self) -> Notebook fails io.Error | Unusable {
  // Only a file that isn't there is taken for an empty notebook.
  claim before io.read(path, _) { identical(path, @file) }
  claim if succeeds {
    io.read failed io.Error { reason: :missing, .. }
      or (last io.read returned saved and json.decode_saved<Notebook>(saved) == result)
  }

  saved = io.read(@file) catch io.Error { reason: :missing, .. } { return Notebook {} }
  json.decode_saved<Notebook>(saved) catch e { fail @unusable("{e}") }
}

// What a save writes over `saved`. It fails if that can't be read, so that it's left as it is.
fn with_change(saved: [u8]?, change: Change) -> Notebook {
  claim if succeeds and saved is some(contents) {
    json.decode_saved<Notebook>(contents) returns was
      and result.winners.starts_with(was.winners)
      and every lesson in was.lessons {
        result.lessons.has(lesson) or is_about(change, lesson.spelling)
      }
  }

  claim if succeeds and change is :won(style) { result.winners.last() == style }
  claim if succeeds and change is :taught(lesson) { result.lessons.has(lesson) }

  var notebook = if saved is some(contents) {
    json.decode_saved<Notebook>(contents)
  } else {
    Notebook {}
  }

  notebook.apply(change)
  notebook
}

// The change is made to what the file holds now, so that two sessions don't undo each other.
pub fn Shelf.save(self, change: Change) fails io.Error | Unusable {
  claim if succeeds { io.update returned _ }
  claim never uses files except [io.make_private_folders, io.update]

  if @folder is some(folder) {
    io.make_private_folders(folder) catch e { fail @unusable("{e}") }
  }

  io.update(@file, saved => {
    claim before json.encode<Notebook>(notebook) {
      last with_change(from, made) returned changed
        and from == saved
        and made == change
        and notebook == changed
    }

    updated = with_change(saved, change) catch e { fail @unusable("{e}") }
    concat([json.encode(updated), "\n"])
  })
}
