// After a tip with one time, nothing shows when the body came down. So for a while, a rise may be
// only the soil that's still coming out.
part of replay

const emptying_time = 1m

// The minute after a tip with one time, which only counts in the same visit.
data Emptying { visit: Size?, until: Moment }

fn Truck.start_emptying(edit self, tipped: Moment) {
  @body.emptying = Emptying { visit: @stays.latest, until: tipped + emptying_time }
}

fn Truck.has_emptied_in(self, visit: Size) -> Bool {
  @body.emptying is some(emptying) and emptying.visit == visit
}

// Keeps the open filling's rises from taking buckets, until that minute is over.
fn Truck.mark_as_emptying(self, edit history: History) {
  if @cargo.filling is some(open) {
    history.fillings[open].emptying_until = @body.emptying?.until
  }
}
