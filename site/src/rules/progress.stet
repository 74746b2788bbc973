// All that's remembered of a player's games, and how each piece of news changes it.
import json { Json }
import ./help { CrateId, HelpedTiles, count_as_one }
import ./saved_floor { SavedFloor }

// `helped` is none in what was saved before there were stars.
pub data Progress {
  open_job: Text = "",
  passed: List<Text> = [],
  floors: Map<Text, SavedFloor> = Map(),
  starred: List<Text> = [],
  helped: List<CrateId>? = none,
}

Progress is Json

// `seen` is the saved floor that the tab was showing when the player made the change.
pub type News =
  | opened(job_id: Text)
  | laid(job_id: Text, seen: SavedFloor?, floor: SavedFloor)
  | helped(CrateId)
  | passed(CrateId)

// Whether help is saved under this crate's own number.
spec fn Progress.lists_as_helped(self, crate: CrateId) -> Bool {
  match @helped {
    some(crates) => crates.has(crate)
    // Nobody knows how those older floors were laid, so they count as helped.
    none => @floors.get(crate.job_id)?.crate_number == crate.number
  }
}

spec fn Progress.has_had_help(self, crate: CrateId) -> Bool {
  any other: CrateId { @lists_as_helped(other) and count_as_one(other, crate) }
}

pub fn Progress.helped_crates(self) -> List<CrateId> {
  claim every crate: CrateId { result.has(crate) == @lists_as_helped(crate) }

  @helped else @floors.map((job_id, floor) => CrateId { job_id, number: floor.crate_number })
}

pub fn Progress.note(edit self, news: News) {
  // Only a pass ticks a job off, and nothing takes a tick away.
  claim every id: Text {
    @passed.has(id) == ((old @passed).has(id) or (news is :passed(crate) and crate.job_id == id))
  }

  // A pass on tiles that have had no help earns its job a star, and nothing else changes the stars.
  claim if news is :passed(crate) and not (old self).has_had_help(crate) {
    every id: Text {
      @starred.has(id) == ((old @starred).has(id) or id == crate.job_id)
    }
  } else {
    @starred == old @starred
  }

  // Help stays under its crate's number whatever else is saved, and is never saved under another.
  claim every crate: CrateId {
    @lists_as_helped(crate) == ((old self).lists_as_helped(crate) or news == :helped(crate))
  }

  // A saved floor is only replaced by a tab that has seen it, and such a tab is never refused.
  claim every id, kept in old @floors {
    @floors.get(id) == kept or (news is :laid(job_id, seen, _) and job_id == id and seen == kept)
  }

  claim if news is :laid(id, seen, floor) {
    if not (old @floors).has(id) or (old @floors).get(id) == seen { @floors.get(id) == floor }
  }

  var helped = @helped_crates()
  match news {
    :opened(id) => @open_job = id
    :laid(id, seen, floor) => if not @floors.has(id) or @floors.get(id) == seen {
      @floors[id] = floor
    }
    :helped(crate) => if not helped.has(crate) { helped.push(crate) }
    :passed(crate) => {
      id = crate.job_id
      if not @passed.has(id) { @passed.push(id) }
      if not @starred.has(id) and not HelpedTiles(helped, id).has(crate.tally()) {
        @starred.push(id)
      }
    }
  }

  @helped = helped
}
