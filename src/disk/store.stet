// Keeps the work between sessions.
import file_changes { Snapshot }
import file_details
import io
import json
import /src/failure { Failure }
import /src/saved_work { Work }
import /src/sentence { Sentence }
import ./folder { DeskFolder }

pub type Store {
  pub readonly folder: DeskFolder,
  // The work.json that a save may replace, since this session loaded it, saved it or kept a copy.
  replaceable: List<u8>? = none,
  // What the last save tried to write, if that failed. It may have replaced work.json all the same.
  failed_save: List<u8>? = none,
  pub readonly kept: List<Text> = [],  // The names under which this session has kept other work.
}

pub fn Store.open(path: Path) -> Store {
  claim if succeeds { result.replaceable is none and result.failed_save is none }

  Store { folder: DeskFolder.open(path) }
}

pub fn Store.load(edit self) -> List<Sentence> {
  claim never uses files except [files.read]

  // What a save wrote is read back exactly.
  claim every work: Work {
    if last io.read(_, _) returned saved and json.spells(saved, work) {
      succeeds and result == work.sentences
    }
  }

  // Only a missing file counts as no work, so one that can't be read isn't saved over.
  claim if succeeds {
    io.read returned _ or io.read failed io.Error { reason: :missing, .. }
  }

  claim if succeeds { json.decode_saved<Work> never failed }

  // It only takes what it read for the session's own.
  claim @replaceable == old @replaceable
    or any io.read(_, _) returned saved { @replaceable == saved }
  claim @failed_save == old @failed_save

  saved = io.read(@folder.work_file()) catch io.Error { reason: :missing, .. } { return [] }
  work = json.decode_saved<Work>(saved) catch e {
    fail Failure { message: "the desk's work.json is damaged, and was left as it is: {e}" }
  }

  @replaceable = saved
  work.sentences
}

// Fails with `changed` if other work arrives in the middle of the save.
pub fn Store.save(edit self, sentences: [Sentence]) {
  claim never uses files except [files.read, file_details.copy_new, Snapshot.replace_if_unchanged]
  claim before Snapshot.replace_if_unchanged(_, path, saved, _) {
    path == (old self).folder.work_file() and json.spells(saved, Work { sentences })
  }

  // It only replaces what this session has read or written, or has made a copy of.
  claim before Snapshot.replace_if_unchanged(replaced, _, _, _) {
    replaced.bytes is none or (old self).knows(replaced.bytes) or is_copied(replaced.bytes)
  }

  // Nothing else becomes replaceable by a later save.
  claim every contents: List<u8> {
    if @knows(contents) {
      (old self).knows(contents) or is_copied(contents) or json.spells(contents, Work { sentences })
    }
  }

  claim if succeeds { Snapshot.replace_if_unchanged returned _ }

  saved = json.encode(Work { sentences }).into_bytes()
  found = file_changes.snapshot(@folder.work_file())
  if found.bytes is some(contents) { @make_replaceable(contents) }

  // It counts as failed until it has succeeded.
  @failed_save = saved
  found.replace_if_unchanged(@folder.work_file(), saved)
  @replaceable = @failed_save.take()
}

// Makes sure that no work is lost by replacing a work.json that holds this.
fn Store.make_replaceable(edit self, contents: List<u8>) {
  if contents == @replaceable { return }

  if contents == @failed_save {
    @replaceable = contents  // That save got through after all.
    return
  }

  // It's someone else's. The copy differs from it if yet more work has arrived since.
  @replaceable = @keep()
  if contents != @replaceable { fail io.error(@folder.work_file(), :changed) }
}

spec fn Store.knows(self, contents: List<u8>?) -> Bool {
  contents == @replaceable or contents == @failed_save
}

spec fn is_copied(contents: List<u8>?) -> Bool {
  any file_details.copy_new(_, kept, _) returned _ {
    any io.read(opened, _) returned copied { opened == kept and contents == copied }
  }
}

// Copies work.json under the first number that's free, with a mode that lets in no new reader.
// Returns what the copy holds, since work.json may have changed again.
fn Store.keep(edit self) -> List<u8> {
  var number = 0
  loop {
    number += 1
    name = folder.kept_name(number)
    file = @folder.file(name)
    file_details.copy_new(@folder.work_file(), file) catch e {
      match e.reason {
        :exists => continue
        :busy | :missing => fail io.error(@folder.work_file(), :changed)
        else => fail e
      }
    }

    @kept.push(name)
    return io.read(file)
  }
}
