// Decides whether steps are ordinary, careful or short, and so how much of each to take.

import ./check { Check }
import ./damping
import ./options { Options }
import ./proposal { Proposal }
import ./ramps { Ramps }
import ./report { Step }

// A solve only ever goes down this list. Each number is the index of the round that began such
// steps.
type Manner =
  | ordinary       // The ramps have no effect.
  | careful(Size)  // Each step is solved finely, and stops the cells on their ramps.
  | short(Size)    // Each step is careful, and goes little further than the last.

pub type Stepping {
  pub readonly ramps: Ramps = Ramps(),
  manner: Manner = :ordinary,
  has_leapt: Bool = false,                 // Some step has taken a cell across a ramp.
  pub readonly last_step: Step = Step {},  // The next step is damped by how this one turned out.

  // The index of the last round in which careful or short steps made headway, or 0.
  pub readonly last_round: Size = 0,
}

pub fn Stepping.new() -> Stepping { Stepping {} }

// Short steps are careful too.
pub fn Stepping.is_careful(self) -> Bool { @manner is not :ordinary }

// Careful steps can keep finding ramps as they go round in circles, and so never stall. Few that
// are getting anywhere take this many rounds.
const careful_rounds = 100

// Short steps take about this many rounds to calm a wide swing, which may look like a stall.
const calming_rounds = 16

// Learns from a check what the last step did.
pub fn Stepping.note(edit self, check: Check) {
  findings = @ramps.note(check.snapshot)
  if findings.has_leapt { @has_leapt = true }

  is_calming = @manner is :short(since) and check.round - since <= calming_rounds
  if is_calming or (findings.has_narrowed and @is_careful()) { @last_round = check.round }
}

// Goes on to the next manner if the present one seems to have failed, and says whether it did.
pub fn Stepping.take_more_care(
  edit self,
  round: Size,
  has_stalled: Bool,
  may_shorten: Bool,
) -> Bool {
  match @manner {
    :ordinary => {
      blames_ramps = if has_stalled { not @ramps.is_empty() } else { @has_leapt }
      if not blames_ramps { return false }
      @begin(:careful(round), round)

      // The last swing came of missing the ramps, so it's no reason to damp a step that stops on
      // them.
      @last_step = Step {}
    }

    // In a nearly closed basin, the cells that no ramp stops can swing far enough to undo what
    // careful steps gain.
    :careful(since) => {
      has_failed = has_stalled or round - since >= careful_rounds
      if not (may_shorten and @has_leapt and has_failed) { return false }
      @begin(:short(round), round)
    }

    :short(_) => return false
  }

  true
}

// A new manner counts as headway, so that it gets some rounds to work in.
fn Stepping.begin(edit self, manner: Manner, round: Size) {
  (@manner, @last_round) = (manner, round)
}

// Returns the step to take, with its damping.
pub fn Stepping.damp(edit self, proposal: Proposal, round: Size, options: Options) -> Step {
  // Without `max_change`, a pocket only moves to get back to its ramps, and has to stop on them.
  // That turns back on the last step, but damping it as a swing would leave it short of them.
  if proposal.pocket is not none and not options.max_change.is_finite() {
    if not @is_careful() { @begin(:careful(round), round) }
    @last_step = Step {}
  }

  largest_change = proposal.largest_change()
  @last_step = Step {
    iterations: proposal.iterations,
    reduction: proposal.reduction,
    largest_change,
    damping: if @manner is :short(_) and proposal.pocket is none {
      damping.choose_short(largest_change, @last_step, options)
    } else {
      damping.choose(largest_change, @last_step, options)
    },
  }

  @last_step
}
