// Makes a load of each filling that got buckets, and follows it to its tip.
import ./evidence
import ./history { Filling, History, is_nearly_empty }
import ./logs { Bucket, Kilograms, TruckRow }
import ./matching { have_own_rises, matches_most, was_alongside }
import ./replay

pub type Fate =
  | tipped(Size)  // an index into the history's tips
  | topped_up     // it became part of the truck's next load, and is counted there
  | not_tipped    // the logs have no tip for it

// `filling` and `buckets` are indexes into the history's fillings and into the buckets.
pub data Load { filling: Size, buckets: List<Size>, fate: Fate, payload: Kilograms }

// Each truck's loads are together in the result, in order of time.
pub fn follow(buckets: [Bucket], fillings: [Filling], max_lag: Duration) -> List<Load> {
  // No filling is counted as two loads, and no bucket is in two loads.
  claim every later, load in result {
    every earlier in 0..later {
      result[earlier].filling < load.filling
        and every bucket in load.buckets { not result[earlier].buckets.has(bucket) }
    }
  }

  // Every load has buckets, and its truck was alongside for each one.
  claim every load in result {
    load.filling < fillings.size and load.buckets.size > 0 and every bucket in load.buckets {
      bucket < buckets.size and was_alongside(fillings[load.filling], buckets[bucket], max_lag)
    }
  }

  claim every load in result {
    every i in 1..load.buckets.size { load.buckets[i - 1] < load.buckets[i] }
  }

  // One rise accounts for only one bucket, which keeps soil that's cast aside out of a load.
  claim every load in result {
    have_own_rises(load.buckets, load.filling, buckets, fillings, max_lag)
      and load.buckets.size <= fillings[load.filling].rises.size
  }

  // A load's buckets all come from one excavator, and no other matches more of its rises.
  claim every load in result {
    every bucket in load.buckets {
      buckets[bucket].excavator == buckets[load.buckets[0]].excavator
        and matches_most(buckets[bucket].excavator, load.filling, buckets, fillings, max_lag)
    }
  }

  // A load has just one fate. If that's a tip, it's the load's own, and delivers no other load.
  claim every load in result {
    if load.fate is :tipped(tip) { fillings[load.filling].tip == tip }
  }

  claim every later, load in result {
    every earlier in 0..later {
      load.fate is not :tipped(_) or result[earlier].fate != load.fate
    }
  }

  // A tip delivers the last of the loads that were aboard, which has the whole payload.
  claim every later, load in result {
    every earlier in 0..later {
      if result[earlier].fate is :tipped(tip) { fillings[load.filling].tip != tip }
    }
  }

  claim every load in result {
    (load.fate is :not_tipped) == (fillings[load.filling].tip is none)
  }

  // A load is the truck's last reading, less any soil that had stuck. One that's topped up is
  // whole, and so is the next, which it's part of.
  claim every index, load in result {
    filling = fillings[load.filling]
    is_whole = load.fate is :topped_up or (index > 0 and result[index - 1].fate is :topped_up)
    had_stuck = 0 < filling.reading_before * 10 <= filling.payload
    load.payload + (if had_stuck and not is_whole { filling.reading_before } else { 0 })
      == filling.payload
  }

  // No load gains by that, or loses over a tenth.
  claim every load in result {
    weighed = fillings[load.filling].payload
    load.payload == weighed or weighed * 9 <= load.payload * 10 < weighed * 10
  }

  assigned = matching.assign(buckets, fillings, max_lag)

  // If a truck was filled in two places before it tipped, the later filling has the whole payload.
  var last_aboard = Map<Size, Size>()
  for index, filling in fillings {
    invariant every done in 0..index {
      if assigned[done].size > 0 and fillings[done].tip is some(tip) {
        last_aboard.get(tip) is some(last) and done <= last
      }
    }

    if assigned[index].size > 0 and filling.tip is some(tip) { last_aboard[tip] = index }
  }

  var loads = List<Load>()
  for index, taken in assigned {
    invariant every load in loads {
      load.filling < index and if load.fate is :tipped(tip) { last_aboard.get(tip) == load.filling }
    }

    if taken.is_empty() { continue }
    filling = fillings[index]
    fate: Fate = match filling.tip {
      none => :not_tipped
      some(tip) => if last_aboard.get(tip) == index { :tipped(tip) } else { :topped_up }
    }

    // Before a top-up, even a light reading is soil that was dug for this trip.
    is_topped_up = fate is :topped_up or loads.last()?.fate == :topped_up
    payload = if is_topped_up { filling.payload } else { without_stuck_soil(filling) }
    loads.push(Load { filling: index, buckets: taken, fate, payload })
  }

  loads
}

fn without_stuck_soil(filling: Filling) -> Kilograms {
  stuck = filling.reading_before
  if stuck > 0 and is_nearly_empty(stuck, filling.payload) {
    filling.payload - stuck
  } else {
    filling.payload
  }
}

// Soil counts as hauled only if the truck's own rows show that it was alongside.
pub proof fn hauled_soil_had_a_truck(
  buckets: [Bucket],
  rows: [TruckRow],
  min_rise: Kilograms,
  max_lag: Duration,
) {
  require logs.is_by_truck_and_time(rows)
  claim if replay.run(rows, buckets, min_rise, max_lag) returns history {
    if follow(buckets, history.fillings, max_lag) returns loads {
      every load in loads {
        truck = history.visits[history.fillings[load.filling].visit].truck
        every bucket in load.buckets {
          evidence.was_alongside(truck, buckets[bucket], rows, min_rise, max_lag)
        }
      }
    }
  }
}

// Returns the zone where a tip left a load, or none if the logs don't say. A truck that seems to
// tip in its own loading zone has more likely lost a row.
pub fn Load.destination(self, history: History) -> Text? {
  :tipped(index) = @fate else return none
  tip = history.tips[index]
  if tip.named_zone is some(zone) { return zone }
  visit = history.visits[try tip.visit]
  if visit.zone == history.fillings[@filling].zone { none } else { visit.zone }
}
