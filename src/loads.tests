import ./samples { dig, history_of, usual }

// EX1 empties a bucket in Cut at 30 s and at 930 s, and EX2 does in Pit at 230 s.
fn map_loads<T: Owned>(script: Str, describe: fn(Load, History) -> T) -> List<T> {
  buckets = dig("EX1", "Cut", [30, 930]) + dig("EX2", "Pit", [230])
  history = history_of(buckets, [script])
  follow(buckets, history.fillings, usual.max_lag).map(load => describe(load, history))
}

fn outcomes(script: Str) -> List<(Fate, Text?)> {
  map_loads(script, (load, history) => (load.fate, load.destination(history)))
}

fn payloads(script: Str) -> List<Kilograms> { map_loads(script, (load, _) => load.payload) }

const loaded = "0 arrive Cut; 30 payload 20"

test "each load goes to where it's tipped" {
  expect outcomes("""
    {loaded}; 400 arrive Fill; 410 tip_start; 450 tip_end
    900 arrive Cut; 930 payload 20; 1200 arrive Gate; 1400 arrive Spoil; 1410 tip_start
    """)
    == [(:tipped(0), "Fill"), (:tipped(1), "Spoil")]
}

test "raising the body again doesn't deliver the load again" {
  expect outcomes(
    "{loaded}; 400 arrive Fill; 410 tip_start; 420 tip_end; 430 tip_start; 440 tip_end"
  ) == [(:tipped(0), "Fill")]
}

test "a load whose tip was lost doesn't take the next load's" {
  expect outcomes("""
    {loaded}; 400 arrive Fill; 450 payload 0
    900 arrive Cut; 930 payload 20; 1400 arrive Spoil; 1410 tip_start
    """)
    == [(:not_tipped, none), (:tipped(0), "Spoil")]
}

test "a load that's topped up is delivered once" {
  expect outcomes("{loaded}; 200 arrive Pit; 230 payload 30; 400 arrive Fill; 410 tip_start")
    == [(:topped_up, none), (:tipped(0), "Fill")]
}

test "a scale that wobbles at the tip doesn't take the load's place" {
  expect outcomes("{loaded}; 400 arrive Fill; 405 payload 21; 410 tip_start")
    == [(:tipped(0), "Fill")]
}

test "if the arrival was lost, only the tip's own row can say where it was" {
  expect outcomes("{loaded}; 410 tip_start") == [(:tipped(0), none)]
  expect outcomes("{loaded}; 800 arrive Cut; 1210 tip_start") == [(:tipped(0), none)]
  expect outcomes("{loaded}; 40 leave Cut; 410 tip_start") == [(:tipped(0), none)]
  expect outcomes("{loaded}; 200 arrive Gate; 410 tip_start Fill") == [(:tipped(0), "Fill")]
}

test "a tip's end can say where it was, if its start doesn't" {
  left = each("40 leave Cut", "200 arrive Gate")
  expect outcomes("{loaded}; {left}; 410 tip_start; 450 tip_end Fill") == [(:tipped(0), "Fill")]
}

test "stuck soil that reads above the least rise can take a bucket, but is never delivered" {
  expect outcomes("""
    0 arrive Cut; 30 payload 0.8; 60 payload 0
    930 payload 20; 1400 arrive Fill; 1410 tip_start
    """)
    == [(:not_tipped, none), (:tipped(0), "Fill")]
}

test "soil that no logged excavator dug isn't a load" {
  expect outcomes("0 arrive Quarry; 30 payload 20; 400 arrive Fill; 410 tip_start") == []
}

test "stuck soil is the last reading, even if that's too small a change to count as one" {
  expect payloads("-90 payload 0.3; {loaded}") == [19_700]
  expect payloads("-90 payload 2; -60 payload 1.2; {loaded}") == [18_800]
  expect payloads("-90 payload 2; -60 payload 0; {loaded}") == [20_000]
}

test "either of a tip's rows makes the reading before it stale" {
  expect payloads("-90 payload 2; -60 {each("tip_start", "tip_end")}; {loaded}") == [20_000]
  expect payloads("-90 tip_start; -60 payload 2; -50 tip_end; {loaded}") == [20_000]
  expect payloads("-90 tip_start; -60 payload 2; {loaded}") == [18_000]
}

test "nothing is taken off a load that's topped up, but the next load is as usual" {
  rest = """
    200 arrive Pit; 230 payload 30; 400 arrive Fill; 410 tip_start; 450 tip_end; 460 payload 1
    900 arrive Cut; 930 payload 20
    """
  expect payloads("-90 payload 1; {loaded}; {rest}") == [20_000, 30_000, 19_000]
  expect payloads("0 arrive Cut; 30 payload 2; {rest}") == [2_000, 30_000, 19_000]
}

test "a reading just after a tip with one time takes no bucket, but still shows stuck soil" {
  tipped = "200 arrive Pit; 225 tip_start; 225 tip_end; 232 payload 2"
  expect payloads("{tipped}; 900 arrive Cut; 930 payload 20") == [18_000]
}
