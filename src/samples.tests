// Logs for the other tests.

import ./reading { parse }
import ./survey { Survey }

// Puts a header of four lines before some entries, which have " | " between them.
pub fn log_between(start: Str, end: Str, entries: Str) -> Text {
  "pipe P-1\nfrom {start}\nto {end}\nlength 20 m\n{entries.replace(" | ", "\n")}\n"
}

pub fn from_a(entries: Str) -> Survey { parse(log_between("A", "B", entries)) }
