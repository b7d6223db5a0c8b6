import local/allot { Demand, Order, Supply, Time }

MUST_LINE

data Sack { mill: Text, supply: Supply }

fn show(sacks: [Sack], demands: [Demand], order: Order, as_of: Time?) {
  week = allot.zip(sacks.map(sack => sack.supply), demands, order, as_of) catch problem {
    if problem is :demand_after_as_of(late) { Console.print("late at {demands[late].time}") }
    if problem is :deadline_before_demand(early) { Console.print("at {demands[early].time}") }
    Console.print("{problem}")
    return
  }

  for cut in week.portions {
    Console.print("{sacks[cut.supply].mill} at {demands[cut.demand].time}")
  }

  for at, sack in sacks { Console.print("{sack.mill} has {week.supplies[at].remaining}") }
  for at, sack in sacks {
    if sack.supply.carry_over(week.supplies[at]).opened is some(time) {
      Console.print("{sack.mill} opened at {time}")
    }
  }

  for at, outcome in week.demands { Console.print("{outcome.shortfall} of {demands[at].quantity}") }
}

fn main() {
  today = Env.args().size
  sacks = [
    Sack { mill: "Weir", supply: Supply { quantity: 5, arrives: -2, keeps_for: today } },
    Sack { mill: "Abbey", supply: Supply { quantity: 5, arrives: -1, expires: today } },
  ]

  demands = [Demand { quantity: 3, time: today }]
  show(sacks, demands, allot.order_by(sacks, sack => sack.mill), none)
  show(sacks, demands, :oldest_first, -1)
  show(sacks, [Demand { quantity: 7, time: -3, deadline: today }], :oldest_first, none)
  show(sacks, [Demand { quantity: 7, time: today, deadline: -3 }], :oldest_first, none)
}
