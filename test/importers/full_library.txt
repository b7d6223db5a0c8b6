pub type Usd = Decimal(2)

pub data Grade { protein: F64, mill: Text }

pub Grade is Ordered

pub data Sack { grade: Grade, price: Usd, shelf: u8, supply: allot.Supply }

// An order for each kind of key, with its name.
pub fn orders(sacks: [Sack]) -> List<(Text, allot.Order)> {
  [
    ("newest first", :newest_first),
    ("protein, a float", allot.order_by(sacks, sack => sack.grade.protein)),
    ("mill, a text", allot.order_by(sacks, sack => sack.grade.mill)),
    ("grade, a record", allot.order_by(sacks, sack => sack.grade)),
    ("price, a decimal", allot.order_by(sacks, sack => sack.price)),
    ("shelf, a byte", allot.order_by(sacks, sack => sack.shelf)),
    ("no limit, a Bool", allot.order_by(sacks, sack => sack.supply.keeps_for is none)),
    ("mill, in a tuple", allot.order_by(sacks, sack => (sack.grade.mill[..], -sack.grade.protein))),
    ("protein, in a list", allot.order_by(sacks, sack => List.filled(2, sack.grade.protein))),
  ]
}

// The mills that a demand for 3 draws on, what each sack then has left, and the shortfall.
pub fn describe(sacks: [Sack], time: allot.Time, order: allot.Order, as_of: allot.Time?) -> Text {
  demands = [allot.Demand { quantity: 3, time }]
  week = allot.zip(sacks.map(sack => sack.supply), demands, order, as_of) catch problem {
    if problem is :demand_after_as_of(late) { return "late at {demands[late].time}" }
    return "{problem}"
  }

  mills = week.portions.map(cut => sacks[cut.supply].grade.mill)
  left = List.filled_by(sacks.size, at => sacks[at].supply.carry_over(week.supplies[at]).quantity)
  "{mills.join(" ")} {left} {week.demands[0].shortfall}"
}

pub fn sack(mill: Str, protein: F64, price: Usd, shelf: u8, arrives: allot.Time) -> Sack {
  supply = allot.Supply { quantity: 2, arrives }
  Sack { grade: Grade { protein, mill }, price, shelf, supply }
}
