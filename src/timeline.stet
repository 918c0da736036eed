// Divides one truck's cycle into phases, so that every moment is in just one of them.
import ./span { Span }
import ./time_off { TimeOff }

// A reusable phase would take as long on another job, whatever the size of its fleet.
pub table Phase | title: Str      | is_reusable: Bool {
  load_queue    | "Queue to load" | false
  spot          | "Spot"          | true
  load          | "Load"          | true
  haul          | "Haul"          | true
  tip_queue     | "Queue to tip"  | false
  tip           | "Tip"           | true
  return_trip   | "Return"        | true
  other_stops   | "Other stops"   | false
}

// Other stops include any queue at a zone on the way.
claim every phase: Phase {
  phase.is_reusable == (phase is not :load_queue | :tip_queue | :other_stops)
}

pub data Stretch { phase: Phase, span: Span }

pub type Timeline {
  pub readonly stretches: List<Stretch> = [],
  pub readonly end: Moment,
  // the phases that the logs don't show well enough to time
  pub readonly unclear: List<Phase> = [],
}
  // No moment is counted twice, so time that's put down to queuing is in no other phase.
  claim every later, stretch in @stretches {
    stretch.span.end <= @end
      and every earlier in 0..later { @stretches[earlier].span.end <= stretch.span.start }
  }

pub fn Timeline.new(start: Moment) -> Timeline { Timeline { end: start } }

pub spec fn Timeline.starts_from(self, start: Moment) -> Bool {
  start <= @end and every stretch in @stretches { start <= stretch.span.start }
}

// This is `before`, with perhaps more stretches added after its end.
pub spec fn Timeline.continues(self, before: Timeline) -> Bool {
  before.end <= @end
    and (every phase in before.unclear { @unclear.has(phase) })
    and before.stretches.size <= @stretches.size
    and every index, stretch in @stretches {
      if index < before.stretches.size {
        stretch == before.stretches[index]
      } else {
        before.end <= stretch.span.start
      }
    }
}

pub fn Timeline.add(edit self, phase: Phase, until: Moment) {
  require until >= @end

  @stretches.push(Stretch { phase, span: Span { start: @end, end: until } })
  @end = until
}

pub fn Timeline.mark_unclear(edit self, phases: [Phase]) { @unclear.extend(phases) }

spec fn micros_in(phase: Phase, stretches: [Stretch]) -> Int {
  stretches.sum(stretch => {
    if stretch.phase == phase { stretch.span.end.micros() - stretch.span.start.micros() } else { 0 }
  })
}

// Returns none if this cycle isn't a fair sample of the phase. One that ran into a break is left
// out and not shortened, since the driver may have worked through part of the break.
pub fn Timeline.time_in(self, phase: Phase, time_off: TimeOff) -> Duration? {
  claim (result is not none)
    == (not @unclear.has(phase)
      and (any stretch in @stretches { stretch.phase == phase })
      and every stretch in @stretches {
        stretch.phase != phase
          or (stretch.span.end - stretch.span.start <= time_off.off_shift
            and not time_off.breaks.interrupt(stretch.span))
      })

  claim if result is some(total) { total.micros() == micros_in(phase, @stretches) }

  // No instant of a time that's reported was in a break.
  claim result is none or every stretch in @stretches {
    every pause in time_off.breaks.spans {
      stretch.phase != phase or stretch.span.end <= pause.start or pause.end <= stretch.span.start
    }
  }

  if @unclear.has(phase) or not @stretches.any(stretch => stretch.phase == phase) { return none }

  var total = 0s
  for index, stretch in @stretches {
    invariant total.micros() == micros_in(phase, @stretches[..index])

    // The total fits in the time that has passed, so adding to it is never clamped.
    invariant index == 0 or 0s <= total <= @stretches[index - 1].span.end - @stretches[0].span.start

    if stretch.phase != phase { continue }
    if stretch.span.length() > time_off.off_shift or time_off.breaks.interrupt(stretch.span) {
      return none
    }

    total += stretch.span.length()
  }

  total
}
