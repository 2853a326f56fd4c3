// Makes a large network from a command line, and makes one call on it. bench/main.stet times that
// call, and test/check.stet checks it.

import catchment { Catchments, Divided, GaugeRefusal, Refusal, sea }
import cli
import random
import catchment/samples { River }
import ./rows { row }
import ./networks/named

// The changes to the network are made in the order of these fields.
pub data Options {
  network: Text = "terrain",  // any name that bench/networks/named.stet knows
  reaches: Reaches = 20_000_000,
  seed: u32 = 0,    // which sample river or drawn network to make
  huge: Bool,       // add areas so large that a careless sum would overflow
  long_loop: Bool,  // send reach 0, which is a sample's mouth, into the last reach
  rings: Length?,   // replace all of the links with loops of this length
  uphill: u32 = 0,  // turn up to this many links back uphill, at random
  shuffled: Bool,   // number the reaches at random
  self_loop: Bool,  // send whichever reach is now 0 into itself
  gauges: u32?,     // call divide, with gauges on up to this many reaches, at random
  repeated: Bool,   // list those gauges again, backwards
  gauge_on: u32?,   // call divide, with just one gauge, on this reach
}

pub type Reaches = u32 where it >= 1000
pub type Length = u32 where it >= 1

pub Options is cli.Cli { network as "NETWORK", reaches as "REACHES" }

// The call is `divide` if there's a list of gauges, even an empty one, and otherwise `measure`.
pub data Trial { river: River, gauges: List<u32>? }

pub type Outcome =
  | measured(Catchments)
  | divided(Divided)
  | refused(Refusal)
  | gauges_refused(GaugeRefusal)

pub fn Trial.new(options: Options) -> Trial {
  river = changed_river(options)
  if options.gauge_on is some(at) { return Trial { river, gauges: [at] } }
  count = options.gauges else return Trial { river, gauges: none }
  var gauges = random_gauges(river.areas.size, count)
  if options.repeated { gauges += gauges.reversed() }
  Trial { river, gauges }
}

fn changed_river(options: Options) -> River {
  var river = named.river(options.network, options.reaches, options.seed), rng = random.new(1)
  size = river.areas.size
  if options.huge {
    river.areas[0] -= 1 << 62
    river.areas[size - 1] += 1 << 62
  }

  if options.long_loop { river.downstream[0] = u32(size - 1) }
  if options.rings is some(length) {
    for at in 0..size {
      river.downstream[at] = u32(if at % length > 0 { at - 1 } else { min(at + length, size) - 1 })
    }
  }

  for _ in 0..options.uphill {
    from = rng.below(size)
    to = river.downstream[from]
    if to != sea { river.downstream[to] = u32(from) }
  }

  if options.shuffled { river = river.shuffled() }
  if options.self_loop { river.downstream[0] = 0 }
  river
}

fn random_gauges(reach_count: Size, wanted: Size) -> List<u32> {
  var gauges = List<u32>(), rng = random.new(1)
  gauges.reserve_exact(min(wanted, reach_count))
  for at in 0..reach_count {
    if rng.below(reach_count - at) < wanted - gauges.size { gauges.push(u32(at)) }
  }

  rng.shuffle(edit gauges)
  gauges
}

expect Set.of(random_gauges(1000, 30)).size == 30
expect random_gauges(4, 9).sorted() == [0, 1, 2, 3]

pub fn Trial.call(self) -> Outcome {
  River { downstream, areas } = @river
  {
    match @gauges {
      some(gauges) => Outcome.divided(catchment.divide(downstream, areas, gauges))
      none => Outcome.measured(catchment.measure(downstream, areas))
    }
  } catch failure {
    match failure {
      Refusal(refusal) => :refused(refusal)
      GaugeRefusal(refusal) => :gauges_refused(refusal)
    }
  }
}

// One line, which is the same on every run.
pub Outcome is Shown {
  fn text(self) -> Text {
    match self {
      :measured(found) => "{found.rounds} rounds, and totals that begin {found.totals[..5]}"
      :divided(found) => {
        first = found.subcatchments.first_items(2).map(row)
        "{found.rounds} rounds, and {found.subcatchments.size} subcatchments that begin {first}"
      }
      :refused(refusal) => "refused: {refusal}"
      :gauges_refused(refusal) => "refused: {refusal}"
    }
  }
}
