// In a pack's folder, the level called NAME is the file NAME.lvl.
import ./level { Name }

const extension = ".lvl"

// Disks allow 255 bytes in a file's name.
pub const max_level_name_size = 255 - extension.size

pub fn of_level(name: Str) -> Text { "{name}{extension}" }

// Returns none for a file that isn't named like a level.
pub fn level_name(file_name: Str) -> Name? { Name.of(try file_name.strip_suffix(extension)) }
