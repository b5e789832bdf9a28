// What a round learns from the model before it takes its step.

import ./balance { Balance }
import ./model { Snapshot }
import ./options { Options }

pub data Check {
  round: Size,  // The round's index in the history.
  snapshot: Snapshot,
  measured: Balance,
} where round < Size.largest()  // So the next round has an index too.

pub fn Check.is_balanced(self, options: Options) -> Bool { @measured.is_acceptable(options) }

// A cell that has just flipped may flip back, so that round can't be the last.
pub fn Check.has_passed(self, options: Options) -> Bool {
  @is_balanced(options) and @snapshot.flipped.is_empty()
}
