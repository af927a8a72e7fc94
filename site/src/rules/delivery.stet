// The deliveries that the player makes, from the easiest to the hardest.
import ./design { code_of }
import ./run { Bowlful, Run, full_bowl }
import ./wheel { Coordinate, Corner, Wheel }

pub table Soup | label: Str     | color: Literal {
  tomato       | "tomato soup"  | "#e2482d"
  pea          | "pea soup"     | "#7cb342"
  pumpkin      | "pumpkin soup" | "#f28c1b"
  dal          | "dal"          | "#e9b820"
  borscht      | "borscht"      | "#b3204d"
  miso         | "miso soup"    | "#c98f45"
  carrot       | "carrot soup"  | "#f26a21"
  spinach      | "spinach soup" | "#3f9652"
}

pub type Sky = morning | noon | evening | night

pub data Delivery {
  key name: Text,
  hint: Text,
  wheel: Wheel,
  soup: Soup,
  sky: Sky,
  // How many times the wheel goes round, and for how many of those the road is marked in chalk.
  turns: Size,
  chalked_turns: Size,
}

pub const deliveries: List<Delivery> = [
  Delivery {
    name: "Square",
    hint: "A square wheel rolls smoothly on the right humps. Pour one for each side, and keep the soup in its bowl.",
    wheel: wheel_through([(-71, -71), (71, -71), (71, 71), (-71, 71)]),
    soup: :tomato,
    sky: :morning,
    turns: 3,
    chalked_turns: 3,
  },
  Delivery {
    name: "Crouton",
    hint: "A smaller square and a quicker beat. Learn it before the chalk runs out.",
    wheel: wheel_through([(-48, -48), (48, -48), (48, 48), (-48, 48)]),
    soup: :pea,
    sky: :morning,
    turns: 4,
    chalked_turns: 2,
  },
  Delivery {
    name: "Triangle",
    hint: "Three long sides need three tall humps.",
    wheel: wheel_through([(-97, -56), (97, -56), (0, 112)]),
    soup: :pumpkin,
    sky: :noon,
    turns: 4,
    chalked_turns: 2,
  },
  Delivery {
    name: "Samosa",
    hint: "One long side and two short ones. Long, short, short.",
    wheel: wheel_through([(-100, -56), (100, -56), (0, 58)]),
    soup: :dal,
    sky: :noon,
    turns: 5,
    chalked_turns: 3,
  },
  Delivery {
    name: "Wedge",
    hint: "No two sides are alike. Long, middling, short.",
    wheel: wheel_through([(-62, -52), (114, -52), (-2, 60)]),
    soup: :borscht,
    sky: :evening,
    turns: 5,
    chalked_turns: 3,
  },
  Delivery {
    name: "Wonky",
    hint: "A true square with its axle off center, so equal sides need unequal holds.",
    wheel: wheel_through([(-26, -48), (98, -48), (98, 76), (-26, 76)]),
    soup: :miso,
    sky: :evening,
    turns: 4,
    chalked_turns: 2,
  },
  Delivery {
    name: "Shard",
    hint: "Four sides, four holds. Long, short, short, long, but never quite the same.",
    wheel: wheel_through([(-88, -62), (104, -48), (66, 38), (-22, 86)]),
    soup: :spinach,
    sky: :night,
    turns: 5,
    chalked_turns: 2,
  },
  Delivery {
    name: "Potato",
    hint: "Five sides and no excuses.",
    wheel: wheel_through([(-92, -66), (72, -82), (104, -18), (30, 96), (-58, 52)]),
    soup: :carrot,
    sky: :night,
    turns: 4,
    chalked_turns: 2,
  },
]

const homemade_name = "Homemade"

// A delivery on a wheel from the workshop. It's about as long as the others, however many sides.
pub fn homemade(take wheel: Wheel) -> Delivery {
  turns = 15.ceil_div(wheel.holds.size)
  Delivery {
    name: homemade_name,
    hint: "A wheel from the workshop. There's a road for this one too.",
    wheel,
    soup: :tomato,
    sky: :noon,
    turns,
    chalked_turns: turns.ceil_div(2),
  }
}

// What a delivery's best score is saved under. Each homemade wheel has its own.
pub fn Delivery.id(self) -> Text {
  if @name == homemade_name { code_of(@wheel) } else { @name }
}

// This runs at build time, so a wheel that can't roll stops the build.
fn wheel_through(pairs: [(Coordinate, Coordinate)]) -> Wheel {
  Wheel(pairs.map(((x, y)) => Corner { x, y })) catch fault { panic("{fault.advice}") }
}

pub fn Delivery.next(self) -> Delivery? {
  deliveries.get((try deliveries.find_where(it => it.name == @name)) + 1)
}

pub fn Delivery.start(self, soup: Bowlful = full_bowl) -> Run {
  claim result.holds == @wheel.holds and result.humps.is_empty() and result.soup == soup

  Run(@wheel.holds, @turns * @wheel.holds.size, soup: soup)
}

// Whether the next hump is outlined. Once the chalk has run out, that's only done for a side whose
// last hump was bad enough to spill.
pub fn Delivery.is_chalked(self, run: Run) -> Bool {
  (next, sides) = (run.humps.size, run.holds.size)
  next < max(@chalked_turns, 1) * sides or run.humps[next - sides].spill() > 0
}
