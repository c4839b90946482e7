// The hearths, in the order that teaches the crystal's habits.
import ./hearth { Dish }
import ./routine { Guide, Routine }
import ./stretch { Stretch }
import ./world { Heap, Setup }

// Par is the most swings that count as swift.
pub data Design { title: Text, hint: Text, setup: Setup, par: Int, guide: Guide }

// "Show me" puts the heaps in their usual place, and follows the guide.
pub fn Design.demonstration(self) -> Routine { @guide.routine(:usual) }

pub type Level =
  | first_ash
  | heavy_gold
  | two_heaps
  | light_touch
  | winnowing
  | two_stops
  | quick_arm

pub fn Level.number(self) -> Int { Int(self) + 1 }
pub fn Level.next(self) -> Level? { Level.all.get(Int(self) + 1) }

pub fn Level.design(self) -> Design {
  match self {
    :first_ash => first_ash
    :heavy_gold => heavy_gold
    :two_heaps => two_heaps
    :light_touch => light_touch
    :winnowing => winnowing
    :two_stops => two_stops
    :quick_arm => quick_arm
  }
}

const left_ash_dish = Dish { kind: :ash, x: -300.0, radius: 84.0 }
const right_ash_dish = Dish { kind: :ash, x: 300.0, radius: 84.0 }
const right_glitter_dish = Dish { kind: :glitter, x: 305.0, radius: 80.0 }

const first_ash = Design {
  title: "First ash",
  hint: "Carry the ash to the dishes. Start heating as the crystal swoops toward the heap, and let go as it reaches a dish. Then watch: it charges again as it cools.",
  setup: Setup {
    heaps: [Heap { kind: :ash, count: 120, radius: 95.0 }],
    dishes: [left_ash_dish, right_ash_dish],
  },
  par: 6,
  guide: Guide {
    usual: :steady([Stretch { from: 0.3, to: 0.7 }, Stretch { from: 1.8, to: 1.83 }]),
  },
}

const heavy_gold = Design {
  title: "Heavy gold",
  hint: "Glitter needs three times the pull, so start heating early. Let the crystal cool on the way back, or it will have no warming left to do.",
  setup: Setup {
    heaps: [Heap { kind: :glitter, count: 80, radius: 90.0 }],
    dishes: [right_glitter_dish],
  },
  par: 7,
  guide: Guide { usual: :steady([Stretch { from: 0.3, to: 0.8 }]) },
}

const two_heaps = Design {
  title: "Two heaps",
  hint: "Any pull that lifts glitter lifts ash too. So take the ash first: going left, wait until you're past the glitter before you heat.",
  setup: Setup {
    heaps: [
      Heap { kind: :ash, count: 50, x: -72.0, radius: 33.0 },
      Heap { kind: :glitter, count: 50, x: 72.0, radius: 33.0 },
    ],
    dishes: [left_ash_dish, right_glitter_dish],
  },
  par: 8,
  guide: Guide {
    usual: :ash_then_rest([Stretch { from: 1.5, to: 1.7 }], [Stretch { from: 0.35, to: 0.8 }]),
  },
}

const light_touch = Design {
  title: "Light touch",
  hint: "Now they're mixed. Use short pulses to keep the charge a little above the gauge's gray mark, where only ash rises. Then come back for the glitter.",
  setup: Setup {
    heaps: [
      Heap { kind: :ash, count: 70, radius: 95.0 },
      Heap { kind: :glitter, count: 50, radius: 95.0 },
    ],
    dishes: [left_ash_dish, right_glitter_dish],
  },
  par: 10,
  guide: Guide {
    usual: :ash_then_rest(
      [
        Stretch { from: 1.38, to: 1.44 },
        Stretch { from: 1.52, to: 1.55 },
        Stretch { from: 1.63, to: 1.67 },
      ],
      [Stretch { from: 0.32, to: 0.75 }],
    ),
    left: :ash_then_rest(
      [
        Stretch { from: 1.37, to: 1.42 },
        Stretch { from: 1.52, to: 1.56 },
        Stretch { from: 1.65, to: 1.68 },
      ],
      [Stretch { from: 0.27, to: 0.74 }],
    ),
  },
}

const winnowing = Design {
  title: "Winnowing",
  hint: "Someone has left the door open. Carry everything to the far left and let go: glitter drops, and the draft blows the ash one dish along.",
  setup: Setup {
    heaps: [
      Heap { kind: :ash, count: 70, radius: 85.0 },
      Heap { kind: :glitter, count: 50, radius: 85.0 },
    ],
    dishes: [
      Dish { kind: :glitter, x: -318.0, radius: 66.0 },
      Dish { kind: :ash, x: -184.0, radius: 68.0 },
      Dish { kind: :ash, x: 312.0, radius: 80.0 },
    ],
    draft: 300.0,
  },
  par: 9,
  guide: Guide { usual: :steady([Stretch { from: 1.14, to: 1.79 }]) },
}

const two_stops = Design {
  title: "Two stops",
  hint: "As the charge fades, glitter falls first. Ease off just before its dish, then pulse again to carry the ash on to the next.",
  setup: Setup {
    heaps: [
      Heap { kind: :ash, count: 50, radius: 85.0 },
      Heap { kind: :glitter, count: 50, radius: 85.0 },
    ],
    dishes: [
      left_ash_dish,
      Dish { kind: :glitter, x: 200.0, radius: 72.0 },
      Dish { kind: :ash, x: 328.0, radius: 56.0 },
    ],
    swing_ticks: 960,
  },
  par: 9,
  guide: Guide {
    usual: :steady([
      Stretch { from: 0.35, to: 0.6 },
      Stretch { from: 0.72, to: 0.8 },
      Stretch { from: 1.83, to: 1.89 },
    ]),
    left: :steady([
      Stretch { from: 0.32, to: 0.59 },
      Stretch { from: 0.72, to: 0.8 },
      Stretch { from: 1.85, to: 1.88 },
    ]),
  },
}

const quick_arm = Design {
  title: "Quick arm",
  hint: "A faster swing, smaller dishes and the largest heap yet. You know all that you need to.",
  setup: Setup {
    heaps: [
      Heap { kind: :ash, count: 70, radius: 100.0 },
      Heap { kind: :glitter, count: 70, radius: 100.0 },
    ],
    dishes: [
      Dish { kind: :glitter, x: -322.0, radius: 62.0 },
      Dish { kind: :ash, x: 312.0, radius: 50.0 },
    ],
    swing_ticks: 600,
  },
  par: 9,
  guide: Guide {
    usual: :ash_then_rest([Stretch { from: 0.41, to: 0.57 }], [Stretch { from: 1.24, to: 1.69 }]),
    left: :ash_then_rest([Stretch { from: 0.38, to: 0.65 }], [Stretch { from: 1.21, to: 1.7 }]),
    right: :ash_then_rest([Stretch { from: 0.45, to: 0.59 }], [Stretch { from: 1.2, to: 1.69 }]),
  },
}
