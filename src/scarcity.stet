// Rebuilds the queue at each excavator, to show when it or the trucks held the work back.
import ./analysis { Analysis }
import ./cycles { Cycle }
import ./history { Filling, History, Visit, is_nearly_empty }
import ./logs { Bucket }
import ./site_clock { SiteClock }
import ./span { Span }
import ./time_off { TimeOff }

pub type Scarce = trucks | excavator | neither

// Some of an excavator's working time. Breaks, time off shift and holes in the logs are in none of
// these durations.
pub data Period {
  span: Span,
  worked: Duration,
  no_truck: Duration,    // no truck was there, to load or to wait
  with_queue: Duration,  // at least one truck was waiting
  longest_queue: Int,
}

// One excavator in one zone.
pub data FaceName { excavator: Text, zone: Text }

fn loaded_at(cycle: Cycle) -> FaceName {
  FaceName { excavator: cycle.excavator, zone: cycle.origin }
}

// These are loads whether or not they were tipped.
pub data LoadCount { all: Int = 0, unclear: Int = 0 }

// Each period is a run of hours that were short of the same thing.
pub data Face { name: FaceName, periods: List<Period>, loads: LoadCount }

// Unclear loading can look like queuing, so too much of it would put the blame on the excavator.
pub fn Face.is_too_unclear(self) -> Bool { @loads.all > 0 and @loads.unclear * 2 >= @loads.all }

spec fn LoadCount.is_count_at(self, face: FaceName, cycles: [Cycle]) -> Bool {
  @all == cycles.count(cycle => cycle.excavator == face.excavator and cycle.origin == face.zone)
    and @unclear == cycles.count(cycle => {
      cycle.excavator == face.excavator and cycle.origin == face.zone and cycle.is_loading_unclear()
    })
}

// Even a well-matched fleet has some of both kinds of waiting, so one has to lead by a tenth of the
// working time.
pub fn Period.scarce(self) -> Scarce {
  // The blame never goes to the side that did more of the waiting.
  claim if result is :trucks { @no_truck > @with_queue }
  claim if result is :excavator { @with_queue > @no_truck }

  lead = @no_truck - @with_queue
  if lead == 0s or lead.abs() * 10 < @worked {
    :neither
  } else if lead > 0s {
    :trucks
  } else {
    :excavator
  }
}

pub fn Period.extend(edit self, later: Period) {
  @span.end = later.span.end
  @worked += later.worked
  @no_truck += later.no_truck
  @with_queue += later.with_queue
  @longest_queue = max(@longest_queue, later.longest_queue)
}

type Activity = on_shift | on_break | unlogged | loading | queuing

// One activity begins, with a change of 1, or ends, with -1.
data Edge { time: Moment, activity: Activity, change: Int }

fn add_span(edit edges: List<Edge>, activity: Activity, span: Span) {
  edges.push(Edge { time: span.start, activity, change: 1 })
  edges.push(Edge { time: span.end, activity, change: -1 })
}

pub fn survey(analysis: Analysis, time_off: TimeOff, clock: SiteClock) -> List<Face> {
  claim every face in result { face.loads.is_count_at(face.name, analysis.cycles) }

  counts = count_loads(analysis.cycles)
  unloaded = find_unloaded(analysis.history, analysis.cycles, time_off.off_shift)
  var faces = List<Face>()
  for name, work in gather_work(analysis.buckets, analysis.cycles, time_off.off_shift) {
    periods = judge(work, name.zone, unloaded, time_off, clock)
    faces.push(Face { name, periods, loads: counts.get(name) else LoadCount {} })
  }

  faces
}

fn count_loads(cycles: [Cycle]) -> Map<FaceName, LoadCount> {
  claim every face: FaceName {
    (result.get(face) else LoadCount {}).is_count_at(face, cycles)
  }

  var counts = Map<FaceName, LoadCount>()
  for index, cycle in cycles {
    invariant every face: FaceName {
      (counts.get(face) else LoadCount {}).is_count_at(face, cycles[..index])
    }

    edit count = counts.get_or_insert(loaded_at(cycle), LoadCount {})
    count.all += 1
    if cycle.is_loading_unclear() { count.unclear += 1 }
  }

  counts
}

// What a face's own buckets and loads show.
data Work { bucket_times: List<Moment> = [], edges: List<Edge> = [] }

// `buckets` are in order of excavator, and then of time.
fn gather_work(buckets: [Bucket], cycles: [Cycle], off_shift: Duration) -> Map<FaceName, Work> {
  var by_face = Map<FaceName, Work>()
  for run in buckets.chunks_by(bucket => (bucket.excavator[..], bucket.zone[..])) {
    face = FaceName { excavator: run[0].excavator, zone: run[0].zone }
    edit work = by_face.get_or_insert(face, Work {})
    work.bucket_times.append(run.map(bucket => bucket.time))
    for shift in shifts(run, off_shift) { add_span(edit work.edges, :on_shift, shift) }
  }

  for cycle in cycles {
    edit edges = by_face[loaded_at(cycle)].edges
    for stretch in cycle.timeline.stretches {
      if stretch.phase is :spot | :load { add_span(edit edges, :loading, stretch.span) }

      // A truck that stood for longer than this was parked.
      if stretch.phase is :load_queue and stretch.span.length() <= off_shift {
        add_span(edit edges, :queuing, stretch.span)
      }
    }
  }

  by_face
}

// The trucks that got no buckets, by zone. They count for every excavator there.
data Unloaded { fillings: Map<Text, List<Filling>>, visits: Map<Text, List<Visit>> }

fn find_unloaded(history: History, cycles: [Cycle], off_shift: Duration) -> Unloaded {
  unmatched = unmatched_fillings(history, cycles)
  Unloaded {
    visits: fruitless_visits(history, cycles, unmatched, off_shift),
    fillings: unmatched.group_by(filling => filling.zone),
  }
}

fn judge(
  work: Work,
  zone: Str,
  unloaded: Unloaded,
  time_off: TimeOff,
  clock: SiteClock,
) -> List<Period> {
  var edges = copy work.edges
  for pause in time_off.breaks.spans { add_span(edit edges, :on_break, pause) }
  for visit in unloaded.visits.get(zone) else [] {
    // With no `leave` row, nothing shows whether the truck waited or only drove through.
    add_span(edit edges, if visit.has_leave { :queuing } else { :unlogged }, visit.stay)
  }

  add_holes(edit edges, unloaded.fillings.get(zone) else [], work.bucket_times, time_off.off_shift)
  join_alike(hours(edges, clock), clock)
}

fn shifts(run: [Bucket], off_shift: Duration) -> List<Span> {
  var spans = List<Span>()
  for bucket in run {
    if edit spans.last() is some(shift) and bucket.time - shift.end <= off_shift {
      shift.end = bucket.time
    } else {
      spans.push(Span.at(bucket.time))
    }
  }

  spans
}

// Returns the fillings that got no buckets, apart from those so light that they're a scale's
// wobble.
fn unmatched_fillings(history: History, cycles: [Cycle]) -> List<Filling> {
  matched = Set.of(cycles.map(cycle => cycle.filling))
  readings = cycles.map(cycle => history.fillings[cycle.filling].payload)
  typical_load = readings.sorted().get(cycles.size / 2) else 0
  var unmatched = List<Filling>()
  for index, filling in history.fillings {
    if not matched.has(index) and not is_nearly_empty(filling.payload, typical_load) {
      unmatched.push(filling)
    }
  }

  unmatched
}

// If an empty truck was filled while the excavator logged nothing, its log has a hole. So the time
// between the buckets on either side is left out, and the truck was queuing until then.
fn add_holes(edit edges: List<Edge>, unmatched: [Filling], times: [Moment], off_shift: Duration) {
  came_empty = unmatched.filter(filling => is_nearly_empty(filling.payload_before, filling.payload))
  unlogged = came_empty.filter(filling => {
    next = times.partition_point(time => time < filling.rises[0])
    next == times.size or times[next] > filling.rises[filling.rises.size - 1]
  })

  // If many were filled while this excavator was at work, there's another loader.
  if (came_empty.size - unlogged.size) * 10 > came_empty.size { return }

  for filling in unlogged {
    wait = Span { start: filling.present.start, end: filling.rises[0] }
    if wait.length() <= off_shift { add_span(edit edges, :queuing, wait) }

    next = times.partition_point(time => time < wait.end)
    if 0 < next < times.size {
      add_span(edit edges, :unlogged, Span { start: times[next - 1], end: times[next] })
    }
  }
}

// Returns each zone's stays by trucks that came empty and left empty. Without these, a breakdown
// that sent the trucks elsewhere would look like a shortage of trucks.
fn fruitless_visits(
  history: History,
  cycles: [Cycle],
  unmatched: [Filling],
  off_shift: Duration,
) -> Map<Text, List<Visit>> {
  var had_work = Set.of(cycles.map(cycle => history.fillings[cycle.filling].visit))
  had_work.extend(unmatched.map(filling => filling.visit))
  had_work.extend(history.tips.filter_map(tip => tip.visit))

  var by_zone = Map<Text, List<Visit>>()
  for index, visit in history.visits {
    if visit.empty_since is not none
        and not had_work.has(index)
        and visit.stay.length() <= off_shift {
      by_zone.get_or_insert(visit.zone, []).push(visit)
    }
  }

  by_zone
}

// Returns a period for each hour of the site's clock in which the excavator worked.
fn hours(take edges: List<Edge>, clock: SiteClock) -> List<Period> {
  edges.sort_by(edge => edge.time)
  var periods = List<Period>(), under_way = Map.of(Activity.all, activity => (activity, 0))
  for index in 1..edges.size {
    under_way[edges[index - 1].activity] += edges[index - 1].change
    if under_way[:on_shift] == 0 or under_way[:on_break] + under_way[:unlogged] > 0 { continue }

    var start = edges[index - 1].time
    while start < edges[index].time {
      hour = clock.hour_start(start)
      end = min(edges[index].time, hour + 1h)
      piece = steady_period(Span { start, end }, under_way[:loading], under_way[:queuing])
      if edit periods.last() is some(last) and last.span.start >= hour {
        last.extend(piece)
      } else {
        periods.push(piece)
      }

      start = end
    }
  }

  periods
}

fn steady_period(span: Span, loading: Int, queuing: Int) -> Period {
  Period {
    span,
    worked: span.length(),
    no_truck: if loading + queuing == 0 { span.length() } else { 0s },
    with_queue: if queuing > 0 { span.length() } else { 0s },
    longest_queue: queuing,
  }
}

fn join_alike(hourly: [Period], clock: SiteClock) -> List<Period> {
  var periods = List<Period>()
  for index, hour in hourly {
    continues = index > 0
      and hourly[index - 1].scarce() == hour.scarce()
      and clock.hour_start(hour.span.start) - clock.hour_start(hourly[index - 1].span.start) == 1h
    if continues { periods[periods.size - 1].extend(hour) } else { periods.push(hour) }
  }

  periods
}
