// What the flood test says about a floor.
import ./drainage { passes }
import ./floor { Floor }

pub type FloodPhase = untried | running | over
pub type Verdict = untried | running | passed | failed

pub fn judge(floor: Floor, phase: FloodPhase) -> Verdict {
  claim (result == :passed) == (phase == :over and passes(floor))
  claim (result == :failed) == (phase == :over and not passes(floor))

  match phase {
    :untried => :untried
    :running => :running
    :over => if passes(floor) { :passed } else { :failed }
  }
}
