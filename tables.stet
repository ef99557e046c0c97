// A dialect's patterns, compiled. Code that needs just one set takes that, and the rest takes this.

import ./patterns { Patterns }
import ./questions { Questions }

pub data Tables {
  pagers: Patterns,
  notices: Patterns,
  further_lines: Patterns,
  questions: Questions,
}
