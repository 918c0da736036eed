// Ordinary trips, in the short form of samples.tests.

// The times of three buckets for each truck that arrives in the cut at one of these times.
pub fn three_buckets_after(arrivals: [Int]) -> List<Int> {
  var times = List<Int>()
  for arrival in arrivals { times += [arrival + 40, arrival + 66, arrival + 92] }
  times
}

pub const first_haul =
  "0 arrive Cut; 42 payload 10; 72 payload 20; 102 payload 30; 110 leave Cut; 350 arrive Fill"

pub const reached_fill =
  "0 arrive Cut; 32 payload 10; 62 payload 20; 92 payload 30; 100 leave Cut; 300 arrive Fill"
