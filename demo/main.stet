// A program that uses the package. It finds the tiers of a system from the calls between its
// services, and names the calls that go against them.
import peckingorder { Edge }

// A caller belongs above the service that it calls, so the edge climbs to the caller.
fn calls(caller: Str, service: Str, per_second: Int) -> Edge<Text> {
  Edge { from: service, to: caller, weight: per_second }
}

fn print_tiers(traffic: [Edge<Text>], max_levels: Int?) {
  hierarchy = peckingorder.rank(traffic, max_levels)
  top = hierarchy.levels.values().max() else 0
  for tier in reverse 0..top + 1 {
    services = hierarchy.levels.filter((_, level) => level == tier).keys()
    Console.print("  level {tier}: {services.join(", ")}")
  }

  for offender in hierarchy.offenders {
    edge = traffic[offender.index]
    Console.print("  {edge.to} calling {edge.from} costs {offender.penalty}")
  }

  Console.print("  penalty {hierarchy.total_penalty}, score {hierarchy.score().to_fixed(3)}")
}

fn main() {
  traffic = [
    calls("gateway", "orders", 120),
    calls("gateway", "search", 300),
    calls("orders", "billing", 40),
    calls("orders", "database", 200),
    calls("search", "database", 250),
    calls("billing", "database", 30),
    calls("billing", "gateway", 2),
  ]

  Console.print("With no limit:")
  print_tiers(traffic, none)
  Console.print("In three levels:")
  print_tiers(traffic, 3)
}
