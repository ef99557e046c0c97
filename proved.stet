// Stet proves the claims of the modules that a file with this name imports, so this just lists
// them. No program uses them. Their terms are in the *_rules.stet files.

import ./proved_calls
import ./proved_echoes
import ./proved_further_lines
import ./proved_paging
import ./proved_questions
import ./proved_replies
import ./proved_stops
