import ./samples { analysis_of, between, dig, with_breaks }

fn face_of(times: [Int], scripts: [Str], pauses: [Span] = []) -> Face {
  survey(analysis_of(dig("EX1", "Cut", times), scripts), with_breaks(pauses), SiteClock())[0]
}

fn periods(times: [Int], scripts: [Str], pauses: [Span] = []) -> List<Period> {
  face_of(times, scripts, pauses).periods
}

const first = "0 arrive Cut; 30 payload 15; 60 payload 30; 70 leave Cut"

test "an excavator that stands with no truck is short of trucks" {
  found = periods([30, 60, 530, 560], [first, "500 arrive Cut; 530 payload 15; 560 payload 30"])
  expect found == [
    Period {
      span: between(30, 560),
      worked: 530s,
      no_truck: 440s,
      with_queue: 0s,
      longest_queue: 0,
    },
  ]
  expect found[0].scarce() == :trucks
}

test "trucks that queue are short of an excavator" {
  found = periods(
    [30, 60, 90, 120, 150, 180],
    [
      first,
      "40 arrive Cut; 90 payload 15; 120 payload 30",
      "50 arrive Cut; 150 payload 15; 180 payload 30",
    ],
  )
  expect found == [
    Period {
      span: between(30, 180),
      worked: 150s,
      no_truck: 0s,
      with_queue: 80s,
      longest_queue: 2,
    },
  ]
  expect found[0].scarce() == :excavator
}

test "a break is nobody's shortage" {
  found = periods(
    [30, 60, 530, 560],
    [first, "500 arrive Cut; 530 payload 15; 560 payload 30"],
    [between(60, 400), between(300, 500)],
  )
  expect found[0].worked == 90s and found[0].scarce() == :neither
}

test "an empty truck that gives up on a stopped excavator was queuing, but a loaded one wasn't" {
  wait = "100 arrive Cut; 900 leave Cut"
  expect periods([30, 60, 1000], [first, wait])[0].scarce() == :excavator
  expect periods([30, 60, 1000], [first, "0 payload 30; {wait}"])[0].scarce() == :trucks
}

test "with no leave row, an empty truck's stay is left out, unless it was parked" {
  (stood, worked) = each((7200, 800), (7201, 8000))
  found = periods([0, 4000, 8000], ["100 arrive Cut; {100 + stood} arrive Yard"])
  expect found.sum(period => period.worked.seconds()) == worked
  expect found.all(period => period.with_queue == 0s)
}

test "a loaded truck that passes through changes nothing" {
  passing = "0 payload 30; 100 arrive Cut; 900 arrive Yard"
  expect periods([30, 60, 1000], [first, passing]) == periods([30, 60, 1000], [first])
}

test "a leave row that comes late, where zones overlap, still shows a wait" {
  wait = "100 arrive Cut; 900 arrive Ramp; 990 leave Cut"
  expect periods([30, 60, 1000], [first, wait])[0].with_queue == 800s
}

test "a scale that wobbles doesn't hide a truck that gave up" {
  wait = "100 arrive Cut; 110 payload 0.6; 900 leave Cut"
  expect periods([30, 60, 1000], [first, wait])[0].with_queue == 800s
}

test "stuck soil doesn't change which fillings are only a wobble" {
  wait = "100 arrive Cut; 110 payload 3; 900 leave Cut"
  expect periods([30, 60, 1000], ["-90 payload 2; {first}", wait])
    == periods([30, 60, 1000], [first, wait])
}

test "a hole in the excavator's log isn't a shortage of trucks" {
  unlogged = "40 arrive Cut; 100 payload 15; 130 payload 30; 140 leave Cut"
  last = "500 arrive Cut; 530 payload 15; 560 payload 30"
  expect periods([30, 60, 530, 560], [first, unlogged, last]) == [
    Period { span: between(30, 560), worked: 60s, no_truck: 0s, with_queue: 20s, longest_queue: 1 },
  ]
}

test "a loader with no log, working alongside, makes no hole in this one's" {
  alongside = "0 arrive Cut; 15 payload 15; 45 payload 30; 50 leave Cut"
  meanwhile = "200 arrive Cut; 230 payload 15; 260 payload 30; 270 leave Cut"
  last = "500 arrive Cut; 530 payload 15; 560 payload 30"
  expect periods([30, 60, 530, 560], [first, alongside, meanwhile, last])
    == periods([30, 60, 530, 560], [first, last])
}

type Interval = Int where 200 <= it <= 390
type Offset = Int where 0 <= it < 400

// Each loader fills a truck in 100 s, and the logged one starts on another every 400 s.
test "whenever a loader with no log works, no working time is lost" (
  interval: Interval,
  offset: Offset,
) {
  var times = List<Int>(), scripts = List<Text>()
  for load in 0..40 {
    own = 100 + load * 400
    times += [own, own + 50, own + 100]
    for start in [own, 100 + offset + load * interval] {
      scripts.push("""
        {start - 30} arrive Cut; {start} payload 10; {start + 50} payload 20
        {start + 100} payload 30; {start + 110} leave Cut
        """)
    }
  }

  // If the two swing in step, their trucks share the buckets, and no figures are printed.
  face = face_of(times, scripts.map(script => script[..]))
  if face.is_too_unclear() { return }
  expect face.periods.sum(period => period.worked.seconds()) == times[times.size - 1] - times[0]
}

test "a truck that stands for longer than a shift's gap is parked, and not queuing" {
  (stood, queuing) = each((7200, 7200s), (7201, 0s))
  end = 100 + stood
  script = each(
    "100 arrive Cut; {end} leave Cut",
    "100 arrive Cut; {end} payload 15; {end + 30} payload 30",
  )
  found = periods([50, 4000, end, end + 30], [script])
  expect found.sum(period => period.with_queue.seconds()) == queuing.seconds()
}

test "a truck that's filled in a hole in the excavator's log was queuing, unless it was parked" {
  (stood, queuing) = each((7200, 7100), (7201, 0))
  script = "100 arrive Cut; {100 + stood} payload 15; {130 + stood} payload 30"
  found = periods([50, 4000, 7200, 7800], [script])
  expect found.sum(period => period.with_queue.seconds()) == queuing
}

test "hours are joined until the verdict changes or the shift ends" {
  found = periods([600, 4000, 7200, 9000, 50_000, 50_100], ["7200 arrive Cut; 9000 leave Cut"])
  expect found.map(period => (period.span, period.scarce())) == [
    (between(600, 7200), :trucks),
    (between(7200, 9000), :excavator),
    (between(50_000, 50_100), :trucks),
  ]
}

test "one kind of waiting has to lead by a tenth" {
  even = Period {
    span: between(0, 100),
    worked: 100s,
    no_truck: 20s,
    with_queue: 20s,
    longest_queue: 1,
  }

  expect Period { ..even, no_truck: each(11s, 20s, 29s) }.scarce() == :neither
  expect Period { ..even, no_truck: 30s }.scarce() == :trucks
  expect Period { ..even, no_truck: 10s }.scarce() == :excavator
}

expect periods([30], []) == []
