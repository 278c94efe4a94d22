// The result of calibrating an application, as it's saved in the data folder.
import io
import json { Json }
import ./resting { Pattern }

// The name that staff give an application. It's the only text from outside that's ever recorded.
pub type AppName = Text
  where is_app_name(it), "has to be 1 to 64 lower-case letters, digits, hyphens or underscores"

fn is_app_name(name: Str) -> Bool {
  1 <= name.size <= 64 and name.bytes.all(byte => byte is 'a'..='z' | '0'..='9' | '-' | '_')
}

// The pattern's amounts are for samples that are `sample_ms` apart.
pub data Profile { sample_ms: SampleMs, pattern: Pattern }

pub type SampleMs = Int where 1 <= it

pub Profile is Json { is_saved = true }

pub const usual_interval = 5s

pub fn Profile.interval(self) -> Duration { Duration.from_ms(@sample_ms) }

pub fn make_folder(data: Path) { io.make_folders("{data}/profiles") }

pub fn save(data: Path, name: AppName, profile: Profile) {
  io.save("{data}/profiles/{name}.json", "{json.encode(profile)}\n")
}

// Returns none if the application hasn't been calibrated.
pub fn load(data: Path, name: AppName) -> Profile? {
  saved = io.read("{data}/profiles/{name}.json") catch io.Error { reason: :missing, .. } {
    return none
  }

  json.decode_saved<Profile>(saved)
}
