// Rebuilds the queue at each excavator, to show when it or the trucks held the work back.
import ./analysis { Analysis }
import ./cycles { Cycle }
import ./history { Filling, History, Visit, is_nearly_empty }
import ./logs { Bucket }
import ./site_clock { SiteClock }
import ./span { Span }
import ./time_off { TimeOff }

pub type Scarce = trucks | excavator | neither

// Some of an excavator's working time. Breaks, time off shift and holes in the logs are in none of
// these durations.
pub data Period {
  span: Span,
  worked: Duration,
  no_truck: Duration,    // no truck was there, to load or to wait
  with_queue: Duration,  // at least one truck was waiting
  longest_queue: Int,
}

// One excavator in one zone. Each period is a run of hours that were short of the same thing.
pub data Face {
  excavator: Text,
  zone: Text,
  periods: List<Period>,
  loads: Int,  // tipped or not
  unclear_loads: Int,
}

// Unclear loading can look like queuing, so too much of it would put the blame on the excavator.
pub fn Face.is_too_unclear(self) -> Bool { @loads > 0 and @unclear_loads * 2 >= @loads }

spec fn loads_at(face: (Text, Text), cycles: [Cycle]) -> Int {
  cycles.count(cycle => (cycle.excavator, cycle.origin) == face)
}

spec fn unclear_loads_at(face: (Text, Text), cycles: [Cycle]) -> Int {
  cycles.count(cycle => (cycle.excavator, cycle.origin) == face and cycle.is_loading_unclear())
}

spec fn Face.has_counts_of(self, cycles: [Cycle]) -> Bool {
  @loads == loads_at((@excavator, @zone), cycles)
    and @unclear_loads == unclear_loads_at((@excavator, @zone), cycles)
}

// Even a well-matched fleet has some of both kinds of waiting, so one has to lead by a tenth of the
// working time.
pub fn Period.scarce(self) -> Scarce {
  // The blame never goes to the side that did more of the waiting.
  claim if result is :trucks { @no_truck > @with_queue }
  claim if result is :excavator { @with_queue > @no_truck }

  lead = @no_truck - @with_queue
  if lead == 0s or lead.abs() * 10 < @worked {
    :neither
  } else if lead > 0s {
    :trucks
  } else {
    :excavator
  }
}

pub fn Period.extend(edit self, later: Period) {
  @span.end = later.span.end
  @worked += later.worked
  @no_truck += later.no_truck
  @with_queue += later.with_queue
  @longest_queue = max(@longest_queue, later.longest_queue)
}

type Activity = on_shift | on_break | unlogged | loading | queuing

// One activity begins, with a change of 1, or ends, with -1.
data Edge { time: Moment, activity: Activity, change: Int }

fn add_span(edit edges: List<Edge>, activity: Activity, span: Span) {
  edges.push(Edge { time: span.start, activity, change: 1 })
  edges.push(Edge { time: span.end, activity, change: -1 })
}

pub fn survey(analysis: Analysis, time_off: TimeOff, clock: SiteClock) -> List<Face> {
  claim every face in result { face.has_counts_of(analysis.cycles) }

  Analysis { buckets, history, cycles, .. } = analysis
  off_shift = time_off.off_shift
  var edges_by_face = Map<(Text, Text), List<Edge>>()
  var bucket_times = Map<(Text, Text), List<Moment>>()
  for run in buckets.chunks_by(bucket => (bucket.excavator[..], bucket.zone[..])) {
    face = (run[0].excavator, run[0].zone)
    bucket_times.get_or_insert(face, []).append(run.map(bucket => bucket.time))
    edit edges = edges_by_face.get_or_insert(face, [])
    for shift in shifts(run, off_shift) { add_span(edit edges, :on_shift, shift) }
  }

  var loads = Map<(Text, Text), Int>(), unclear_loads = Map<(Text, Text), Int>()
  for index, cycle in cycles {
    invariant every key: (Text, Text) {
      (loads.get(key) else 0) == loads_at(key, cycles[..index])
        and (unclear_loads.get(key) else 0) == unclear_loads_at(key, cycles[..index])
    }

    face = (cycle.excavator, cycle.origin)
    loads.increment(face)
    if cycle.is_loading_unclear() { unclear_loads.increment(face) }

    edit edges = edges_by_face[face]
    for stretch in cycle.timeline.stretches {
      if stretch.phase is :spot | :load { add_span(edit edges, :loading, stretch.span) }

      // A truck that stood for longer than this was parked.
      if stretch.phase is :load_queue and stretch.span.length() <= off_shift {
        add_span(edit edges, :queuing, stretch.span)
      }
    }
  }

  unmatched = unmatched_fillings(history, cycles)
  fruitless = fruitless_visits(history, cycles, unmatched, off_shift)
  unmatched_by_zone = unmatched.group_by(filling => filling.zone)
  var faces = List<Face>()
  for (excavator, zone), edges in edges_by_face {
    invariant every face in faces { face.has_counts_of(cycles) }

    var all = copy edges
    for pause in time_off.breaks.spans { add_span(edit all, :on_break, pause) }
    for visit in fruitless.get(zone) else [] {
      // With no `leave` row, nothing shows whether the truck waited or only drove through.
      add_span(edit all, if visit.has_leave { :queuing } else { :unlogged }, visit.stay)
    }

    times = bucket_times[(excavator, zone)]
    add_holes(edit all, unmatched_by_zone.get(zone) else [], times, off_shift)

    faces.push(Face {
      excavator,
      zone,
      periods: join_alike(hours(all, clock), clock),
      loads: loads.get((excavator, zone)) else 0,
      unclear_loads: unclear_loads.get((excavator, zone)) else 0,
    })
  }

  faces
}

fn shifts(run: [Bucket], off_shift: Duration) -> List<Span> {
  var spans = List<Span>()
  for bucket in run {
    if edit spans.last() is some(shift) and bucket.time - shift.end <= off_shift {
      shift.end = bucket.time
    } else {
      spans.push(Span.at(bucket.time))
    }
  }

  spans
}

// Returns the fillings that got no buckets, apart from those so light that they're a scale's
// wobble.
fn unmatched_fillings(history: History, cycles: [Cycle]) -> List<Filling> {
  matched = Set.of(cycles.map(cycle => cycle.filling))
  readings = cycles.map(cycle => history.fillings[cycle.filling].payload)
  typical_load = readings.sorted().get(cycles.size / 2) else 0
  var unmatched = List<Filling>()
  for index, filling in history.fillings {
    if not matched.has(index) and not is_nearly_empty(filling.payload, typical_load) {
      unmatched.push(filling)
    }
  }

  unmatched
}

// If an empty truck was filled while the excavator logged nothing, its log has a hole. So the time
// between the buckets on either side is left out, and the truck was queuing until then.
fn add_holes(edit edges: List<Edge>, unmatched: [Filling], times: [Moment], off_shift: Duration) {
  came_empty = unmatched.filter(filling => is_nearly_empty(filling.payload_before, filling.payload))
  unlogged = came_empty.filter(filling => {
    next = times.partition_point(time => time < filling.rises[0])
    next == times.size or times[next] > filling.rises[filling.rises.size - 1]
  })

  // If many were filled while this excavator was at work, there's another loader.
  if (came_empty.size - unlogged.size) * 10 > came_empty.size { return }

  for filling in unlogged {
    wait = Span { start: filling.present.start, end: filling.rises[0] }
    if wait.length() <= off_shift { add_span(edit edges, :queuing, wait) }

    next = times.partition_point(time => time < wait.end)
    if 0 < next < times.size {
      add_span(edit edges, :unlogged, Span { start: times[next - 1], end: times[next] })
    }
  }
}

// Returns each zone's stays by trucks that came empty and left empty. Without these, a breakdown
// that sent the trucks elsewhere would look like a shortage of trucks.
fn fruitless_visits(
  history: History,
  cycles: [Cycle],
  unmatched: [Filling],
  off_shift: Duration,
) -> Map<Text, List<Visit>> {
  var had_work = Set.of(cycles.map(cycle => history.fillings[cycle.filling].visit))
  had_work.extend(unmatched.map(filling => filling.visit))
  had_work.extend(history.tips.filter_map(tip => tip.visit))

  var by_zone = Map<Text, List<Visit>>()
  for index, visit in history.visits {
    if visit.empty_since is not none
        and not had_work.has(index)
        and visit.stay.length() <= off_shift {
      by_zone.get_or_insert(visit.zone, []).push(visit)
    }
  }

  by_zone
}

// Returns a period for each hour of the site's clock in which the excavator worked.
fn hours(take edges: List<Edge>, clock: SiteClock) -> List<Period> {
  edges.sort_by(edge => edge.time)
  var periods = List<Period>(), under_way = Map.of(Activity.all, activity => (activity, 0))
  for index in 1..edges.size {
    under_way[edges[index - 1].activity] += edges[index - 1].change
    if under_way[:on_shift] == 0 or under_way[:on_break] + under_way[:unlogged] > 0 { continue }

    var start = edges[index - 1].time
    while start < edges[index].time {
      hour = clock.hour_start(start)
      end = min(edges[index].time, hour + 1h)
      piece = steady_period(Span { start, end }, under_way[:loading], under_way[:queuing])
      if edit periods.last() is some(last) and last.span.start >= hour {
        last.extend(piece)
      } else {
        periods.push(piece)
      }

      start = end
    }
  }

  periods
}

fn steady_period(span: Span, loading: Int, queuing: Int) -> Period {
  Period {
    span,
    worked: span.length(),
    no_truck: if loading + queuing == 0 { span.length() } else { 0s },
    with_queue: if queuing > 0 { span.length() } else { 0s },
    longest_queue: queuing,
  }
}

fn join_alike(hourly: [Period], clock: SiteClock) -> List<Period> {
  var periods = List<Period>()
  for index, hour in hourly {
    continues = index > 0
      and hourly[index - 1].scarce() == hour.scarce()
      and clock.hour_start(hour.span.start) - clock.hour_start(hourly[index - 1].span.start) == 1h
    if continues { periods[periods.size - 1].extend(hour) } else { periods.push(hour) }
  }

  periods
}
