// What the flood test says about a floor.
import ./drainage { passes }
import ./floor { Floor }

pub type Stage = untried | running | over
pub type Verdict = untried | running | passed | failed

pub fn judge(floor: Floor, flood: Stage) -> Verdict {
  claim (result == :passed) == (flood == :over and passes(floor))
  claim (result == :failed) == (flood == :over and not passes(floor))

  match flood {
    :untried => :untried
    :running => :running
    :over => if passes(floor) { :passed } else { :failed }
  }
}
