// The site file, in which the operator describes the facade.
import json { Json }
import settings
import ./protocol { Refusal }

const max_windows = 5_000

const name_characters =
  ascii_set_where(c => c is 'a'..='z' | 'A'..='Z' | '0'..='9' | '-' | '_' | '.')

// A blind has the name of its window.
pub type Name = Text
  where 1 <= it.size <= 64 and it.bytes.all(c => name_characters.has(c)),
    "must be 1 to 64 letters, digits, dashes, underscores or dots"

pub data Window { name: Name }

pub data Site is Json { windows: List<Window> }
  where windows.size <= max_windows, "can have at most 5,000 windows",
    Set.of(windows.map(window => window.name)).size == windows.size,
    "can't have two windows with the same name"

pub fn load(file: Path) -> Site { settings.json_file<Site>(file) }

pub fn Site.window(self, name: Str) -> read Window fails Refusal {
  @windows.first_where(it => it.name == name) else fail :no_such_blind
}
