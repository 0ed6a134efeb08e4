// Loads the patches that a command was given, and says which of them a refusal is about.
import io
import sha256
import ./patch { Digest, ContentId }
import ./patch_format { Unreadable }
import ./reading
import ./schedule { Schedule, Unworkable }
import ./survey { Refusal, Start }

// What messages call a patch. One that's given alone needs no name.
pub type Label = alone | named(Text)

pub data PatchFile { path: Path, label: Label = :alone }

// `id` is the SHA-256 of the patch's file.
pub data LoadedPatch { label: Label = :alone, schedule: Schedule, id: Digest }

// One patch was refused, and nothing has changed.
pub data Refused { patch: Label, reason: Reason }

pub type Reason =
  | unreadable(Unreadable)
  | unworkable(Unworkable)
  | name_taken(Text)   // The patch is at this name, which the progress record needs.
  | surveyed(Refusal)  // It can't be applied to the database.
  // It doesn't fit the file that the patch before it gives.
  | gap(needed: ContentId, previous: Label, given: ContentId)
  | changed_since(Label)  // That patch stopped, and now none of them fits the database.

pub fn load_all(files: [PatchFile]) -> List<LoadedPatch> {
  claim if succeeds {
    result.size == files.size and every at, patch in result { was_loaded(files[at], patch) }
  }

  var patches = List<LoadedPatch>()
  for file in files { patches.push(file.load()) }

  patches
}

spec fn was_loaded(file: PatchFile, patch: LoadedPatch) -> Bool {
  any PatchFile.load(from) returned loaded { from.path == file.path and identical(loaded, patch) }
}

pub fn PatchFile.load(self) -> LoadedPatch {
  // The steps and the patch's identity come from the same bytes.
  claim if succeeds {
    any PatchFile.read(from) returned bytes {
      from.path == @path
        and result.id == sha256.sha256_of(bytes)
        and any patch_format.decode(decoded) returned patch {
          decoded == bytes and result.schedule.patch == patch
        }
    }
  }

  bytes = @read()
  LoadedPatch { label: @label, schedule: @decode(bytes), id: sha256.sha256(bytes) }
}

pub fn PatchFile.read(self) -> List<u8> {
  claim before io.reader(from) { from == @path }
  claim if succeeds { io.Reader.read_all returned result }

  reading.tagged(@path, patch_format.tag)
    else fail Refused { patch: @label, reason: :unreadable(:not_a_patch) }
}

// `bytes` is what `read` returned.
pub fn PatchFile.decode(self, bytes: [u8]) -> Schedule {
  Schedule(patch_format.decode(bytes)) catch e {
    reason: Reason = match e {
      Unreadable(problem) => :unreadable(problem)
      Unworkable(problem) => :unworkable(problem)
    }

    fail Refused { patch: @label, reason }
  }
}

pub fn LoadedPatch.old_file(self) -> ContentId { @schedule.patch.old_file }
pub fn LoadedPatch.new_file(self) -> ContentId { @schedule.patch.new_file }

pub fn LoadedPatch.refused(self, refusal: Refusal) -> Refused {
  Refused { patch: @label, reason: :surveyed(refusal) }
}

// Says where this patch would start, or refuses it by name. `path` is the database's.
pub fn LoadedPatch.survey(self, database: io.File, path: Path, abandon: Bool) -> Start {
  survey.survey(database, path, @schedule, @id, abandon) catch Refusal(refusal) {
    fail @refused(refusal)
  }
}
