// Puts outside text into the lines that people read.

import error
import system

// Escapes line breaks, control characters and direction marks, with which a cell or a file's name
// could forge or hide part of what's printed.
pub fn printable(text: Str) -> Text { error.printable(text, system.no_limit) }
