// The scheduled breaks, kept so that a long job's can be searched quickly.
import ./span { Span }

// The breaks are in order of their starts, and may overlap. `latest_ends[i]` is when the first
// i + 1 of them are all over.
pub type Breaks { pub readonly spans: List<Span>, latest_ends: List<Moment> }
  claim @latest_ends.size == @spans.size
  claim every later, pause in @spans {
    every i in 0..later { @spans[i].start <= pause.start }
  }
  claim every i, end in @latest_ends {
    (every j in 0..=i { @spans[j].end <= end }) and (any j in 0..=i { @spans[j].end == end })
  }

pub fn Breaks.new(schedule: [Span]) -> Breaks {
  claim is_permutation(result.spans, schedule)

  spans = schedule.sorted_by(pause => pause.start)
  var latest_ends = List<Moment>()
  for pause in spans {
    latest_ends.push(max(pause.end, latest_ends.last() else pause.end))
  }

  Breaks { spans, latest_ends }
}

pub fn Breaks.interrupt(self, span: Span) -> Bool {
  claim result == any pause in @spans { pause.start < span.end and span.start < pause.end }

  begun = @spans.partition_point(pause => pause.start < span.end)
  begun > 0 and span.start < @latest_ends[begun - 1]
}
