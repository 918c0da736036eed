// Replays each truck's log, to find where it was, when it was filled and when it tipped. The
// excavators' buckets only decide which stay a late reading counts for.
part replay/stays, replay/weighing, replay/late_readings, replay/tips, replay/emptying
part proofs/replay

import ./digging { Digging }
import ./evidence
import ./history {
  Filling, History, Tip, Visit, edge_flicker, is_back_within_a_minute, longest_tip,
}
import ./logs { Bucket, Event, Kilograms, TruckRow }
import ./scale { Scale }
import ./span { Span }

pub fn run(rows: [TruckRow], buckets: [Bucket], min_rise: Kilograms, max_lag: Duration) -> History {
  proved require logs.is_by_truck_and_time(rows)
  claim result.is_orderly()

  // The truck's own rows show each of its stays, and no arrival is left out.
  claim every visit in result.visits { visit.is_shown_by(rows) }
  claim result.has_arrivals_of(rows)

  // They show each of its rises and tips too, and there are as many starts and ends as were logged.
  claim result.has_rises_in(rows, min_rise)
  claim every tip in result.tips { tip.is_shown_by(rows) }
  claim result.counts_tips_of(rows)

  var history = History {}
  if rows.is_empty() { return history }

  dug = Digging(buckets, max_lag)
  var truck = Truck(rows, 0, min_rise)
  for at, row in rows {
    invariant truck.fits(history, truck.last_heard) and truck.agrees_with(history, at)
    invariant identical(truck.log, rows)
      and truck.rows_read == at
      and truck.scale.min_rise == min_rise
    invariant truck.name == rows[max(at - 1, 0)].truck
      and truck.last_heard == rows[max(at - 1, 0)].time

    // This is what each new filling takes as the reading before it.
    invariant truck.scale.last_reading == evidence.last_reading(at, truck.name, rows)

    if row.truck != truck.name { truck = Truck(rows, at, min_rise) }
    truck.apply(rows[at..], dug, edit history)
  }

  history
}

// What's known of a truck, partway through its log. The indexes in it are into the History's lists.
type Truck {
  name: Text,
  last_heard: Moment,
  stays: Stays = Stays {},
  scale: Scale,
  cargo: Cargo,
  body: Body = Body {},
  log: ProofOnly<List<TruckRow>>,  // every truck's rows
  rows_read: ProofOnly<Size>,
}

fn Truck.new(rows: [TruckRow], first_row: Size, min_rise: Kilograms) -> Truck {
  first = rows[first_row]
  Truck {
    name: first.truck,
    last_heard: first.time,
    scale: Scale(min_rise, first.time),
    cargo: Cargo { free_since: first.time },
    log: proof_only(rows),
    rows_read: proof_only(first_row),
  }
}

// Applies the first of `rows`. Only a reading that may be late needs the rest, or `dug`.
fn Truck.apply(edit self, rows: [TruckRow], dug: Digging, edit history: History) {
  proved require rows.size > 0
    and @is_next(rows[0].event, rows[0].time)
    and @last_heard <= rows[0].time
  proved require @fits(history, @last_heard) and @agrees_with(history, @rows_read)
  proved require @scale.last_reading == evidence.last_reading(@rows_read, @name, @log)
  claim @scale.last_reading == evidence.last_reading(@rows_read, @name, @log)
  claim @last_heard == rows[0].time and @rows_read == old @rows_read + 1
  claim @fits(history, rows[0].time) and @agrees_with(history, @rows_read)

  row = rows[0]
  now = row.time
  @stay_until(now, edit history)
  @body.give_up_on_tip_end(now, history)

  prove @is_ready_for(row.event, now, history)
  match row.event {
    :arrive(zone) => @arrive(zone, now, edit history)
    :leave(zone) => @leave(zone, now, edit history)
    :payload(reading) => @weigh(reading, now, rows[1..], dug, edit history)
    :tip_start(zone) => @start_tip(zone, now, edit history)
    :tip_end(zone) => @end_tip(zone, now, edit history)
  }

  @last_heard = now
  @rows_read = proof_only(@rows_read + 1)
}
