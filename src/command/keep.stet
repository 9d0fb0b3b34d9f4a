// The folder of `reduce --keep`.
import cli
import file_changes
import file_details
import io
import ../verifier { Verified }
import ./guard { input_of }
import ./report { Trouble }
import ./storage { Abandoned }

// Makes the folder, and fails if it can't be written to, by starting a save and abandoning it.
pub fn prepare_folder(folder: cli.File) {
  claim file_changes.save_by_writer never returned _
  claim never uses files except [
    files.read,
    file_details.make_folder,
    io.make_folders,
    file_changes.save_by_writer,
    file_changes.Writer.add,
    file_changes.Writer.flush,
  ]

  make_folders(folder)
  file_changes.save_by_writer(unused_path(folder.path()), out => {
    out.add([0])  // A full disk may still have room for an empty file.
    out.flush()
    fail Abandoned {}
  }) catch e {
    if e is io.Error(error) { fail io.error(folder.path(), error.reason) }
  }
}

// A path such as new/../kept leads nowhere if there's no new, so the limits allow nothing near it.
// `io.make_folders` would look above it and be denied, so this first tries the path itself.
//
// That try says `missing` if the folder above the last name is. It's only sure to be one before
// ".." if that's among the last two names. In old/../a/b it may just be a, which can be made.
fn make_folders(named: cli.File) {
  (folder, text) = (named.path(), named.text())
  names = text.split('/').filter(name => name != "" and name != ".")
  if names.last_items(2).has("..") and not io.exists(folder) {
    file_details.make_folder(folder, 0o777) catch e {
      // Any other failure is left for the next call to judge.
      if e.reason is :missing {
        fail Trouble { message: "\"{text}\": a folder before \"..\" doesn't exist" }
      }
    }
  }

  io.make_folders(folder)
}

// A save can fail because of what already has its name, which says nothing about the folder.
fn unused_path(folder: Path) -> Path {
  var number = 1
  loop {
    path: Path = "{folder}/whittle-trial-{number}"
    if file_details.metadata(path, follow: false) is none { return path }
    number += 1
  }
}

fn kept_name(candidate: Verified, is_binary: Bool) -> Text {
  "{candidate.program.code.size}.{if is_binary { "wb" } else { "w" }}"
}

fn kept_path(candidate: Verified, folder: Path, is_binary: Bool) -> Path {
  "{folder}/{kept_name(candidate, is_binary)}"
}

pub type Keeping = saved | skipped(name: Text)

// The input may itself be a kept file, and then it mustn't be replaced.
pub fn save(candidate: Verified, folder: Path, is_binary: Bool, input: cli.FileOrDash) -> Keeping {
  claim never uses files except [files.read, io.save]
  claim before io.save(saved, _, _) { io.is_same_file(input_of(input), saved) returned false }
  claim if succeeds and result is :saved { io.save returned _ }
  claim if succeeds and result is :skipped(_) {
    io.is_same_file(input_of(input), kept_path(candidate, folder, is_binary)) returned true
  }

  path = kept_path(candidate, folder, is_binary)
  if io.is_same_file(input_of(input), path) { return :skipped(kept_name(candidate, is_binary)) }
  io.save(path, storage.contents_of(candidate, is_binary))
  :saved
}
