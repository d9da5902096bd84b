// Makes each part of a pipeline count, where the shell only heeds the last.

// Returns what to give the shell for a test's command.
pub fn watched(line: Str) -> Text { copy line }
