pub data Span { start: Moment, end: Moment } where start <= end

pub fn Span.at(moment: Moment) -> Span { Span { start: moment, end: moment } }

pub fn Span.length(self) -> Duration { @end - @start }
