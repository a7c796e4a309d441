import ../share/freight { Cargo, CubicMeters, Tariff, Tenths }
import ./loads { from_to, march }
import ./records { Lane }

type Few = Int where 0 <= it <= 3

data Posting {
  seller: Few,
  route: Few,
  kilos: Few,
  volume: Few,
  first: Few,
  length: Few,
  is_open: Bool,
}

fn Posting.load(self) -> Load {
  Load {
    seller_id: "seller {@seller}",
    goods: "Goods",
    route_id: "route {@route / 3}",
    cargo: Cargo { weight: Tenths(100 * (@kilos + 1)), volume: CubicMeters(@volume + 1) },
    days: from_to(@first + 1, @first + 1 + @length),
    status: if @is_open { :open } else { :withdrawn },
  }
}

// At $1 a kilogram and 100 kg to the cubic meter, every step of size costs $100.
fn plain_saving(a: Posting, b: Posting, today: Int) -> Int {
  have_a_day = [1, 2, 3, 4, 5, 6, 7].any(
    day => day >= today and [a, b].all(it => it.first < day <= it.first + 1 + it.length)
  )
  if not (a.is_open and b.is_open and have_a_day) { return 0 }
  if a.seller == b.seller or a.route / 3 != b.route / 3 { return 0 }
  100 * (
    max(a.kilos, a.volume) + max(b.kilos, b.volume) - max(a.kilos + b.kilos, a.volume + b.volume)
  )
}

test "the ranking matches a plain search" (postings: List<Posting>, late: Few) {
  var db = State {}
  lane = Lane { origin: "Here", destination: "There", mode: :air }
  for id in ["route 0", "route 1"] {
    db.routes.insert(id, Route {
      lane,
      tariff: Tariff { rate: 1, conversion: 100 },
      transit_days: 1,
    })
  }

  for i, posting in postings { db.loads.insert(i.zero_pad(6), posting.load()) }
  for i, posting in postings[..min(postings.size, 10)] {
    var expected = List<(Text, Int)>()
    for saving in [300, 200, 100] {
      for j, other in postings {
        if plain_saving(posting, other, late + 1) == saving {
          expected.push((j.zero_pad(6), saving))
        }
      }
    }

    id = i.zero_pad(6)
    found = options(db, id, posting.load(), march(late + 1))
    expect found.map(it => (it.partner_of(id).load_id, it.bill.saving().to_int(:down))) == expected
  }
}
