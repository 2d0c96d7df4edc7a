// The versions of the format, and all that differs between them.
//
// A stream's version says two things: which rules it's coded by, and whether it starts from a
// primer. Only the signatures use the numbers. All other code asks the rules what to do.

import ../model/speller { max_piece_size }

// Each set of rules is named for the version that brought it in. `primer_version` is in the
// signature of a saved primer whose samples follow those rules.
pub table Rules | version: u8 | primed_version: u8? | primer_version: u8? {
  v1            | 1           | none                | none  // It's no longer written.
  v2            | 2           | 3                   | 1  // It's only written for a primer that an older release made.
  v4            | 4           | 5                   | 2
}

// For a stream that has no primer, and for a new primer's samples.
pub const current_rules: Rules = :v4

pub fn Rules.of_version(version: u8) -> Rules? {
  for rules in Rules.all {
    if version == rules.version or version == rules.primed_version { return rules }
  }

  none
}

// ---- What version 2 changed

// The checksums take in the signature, so that no frame of one version passes for another's.
pub inline fn Rules.checksums_signature(self) -> Bool { @version >= 2 }

// An encoder can say that a value which a string table left out has come back.
pub inline fn Rules.wakes_tables(self) -> Bool { @version >= 2 }

// An entry moves to the front of its table once its index has been sent.
pub inline fn Rules.promotes_entries(self) -> Bool { @version >= 2 }

// An emptied table keeps its credit. Otherwise enough paths whose values never recur could fill the
// tables again each time that they were emptied.
pub inline fn Rules.keeps_credit(self) -> Bool { @version >= 2 }

// ---- What version 4 changed

// A string table can take a text of up to 32 KiB, and not just 512 bytes.
pub inline fn Rules.allows_entry(self, size: Size) -> Bool {
  size <= older_max_entry_size or (@version >= 4 and size <= max_entry_size)
}

pub const older_max_entry_size = 512

// A larger text is sent in pieces, and never reaches a table.
pub const max_entry_size = max_piece_size

// Half of the paths are only for keys that have recurred.
pub inline fn Rules.reserves_paths(self) -> Bool { @version >= 4 }

// When the string tables are full, only some of them are emptied, and not all.
pub inline fn Rules.keeps_useful_tables(self) -> Bool { @version >= 4 }

// When tables are emptied, an encoder goes on watching for the same values.
pub inline fn Rules.keeps_watches(self) -> Bool { @version >= 4 }

// At a path whose steps are small, an encoder still looks up a number that isn't such a step.
pub inline fn Rules.looks_up_jumps(self) -> Bool { @version >= 4 }
