// The profiles that the cutter has ready, each with the throw that made it.
import random
import ./grades { stars }
import ./objects { Object }
import ./targets { Target }
import ./throws { Throw }

pub data Commission { title: Text, remark: Text, object: Object, throw: Throw }

// They begin with spin alone, go on to one axis at a time, and end with things that flip.
pub const book: List<Commission> = [
  Commission {
    title: "The High Kick",
    remark: "We’ll start gently. Change nothing but the spin.",
    object: :boot,
    throw: Throw { spin: -36 },
  },
  Commission {
    title: "The Last Drop",
    remark: "Still only spin, but rather more of it.",
    object: :teapot,
    throw: Throw { spin: 53 },
  },
  Commission {
    title: "The Anteater",
    remark: "A somersault. Swing the axis all the way to one side.",
    object: :watering_can,
    throw: Throw { swing: 90, spin: 42 },
  },
  Commission {
    title: "The Mouse’s View",
    remark: "Few people have met a chair from underneath.",
    object: :chair,
    throw: Throw { swing: 90, spin: 24 },
  },
  Commission {
    title: "The Cold Shoulder",
    remark: "A pirouette. Stand the axis upright.",
    object: :boot,
    throw: Throw { tilt: 90, spin: 45 },
  },
  Commission {
    title: "The Windfall Plum",
    remark: "From here on, my axis leans wherever it likes.",
    object: :umbrella,
    throw: Throw { height: 140, reach: 480, swing: 40, spin: 32 },
  },
  Commission {
    title: "The Tortoise",
    remark: "Find the head first, and then the tail.",
    object: :teapot,
    throw: Throw { height: 150, reach: 420, swing: 10, tilt: 50, spin: -41 },
  },
  Commission {
    title: "The Llama",
    remark: "Those may not be the legs that you think they are.",
    object: :chair,
    throw: Throw { height: 130, reach: 500, swing: -30, tilt: 50, spin: 36 },
  },
  Commission {
    title: "The Bugler",
    remark: "A higher arc gives the same spin longer to work.",
    object: :watering_can,
    throw: Throw { height: 200, reach: 340, swing: 40, tilt: -40, spin: -18 },
  },
  Commission {
    title: "The Stingray",
    remark: "Toss it like a pancake, and see what else it does.",
    object: :frying_pan,
    throw: Throw { height: 200, reach: 340, swing: -50, tilt: -60, spin: 67 },
  },
  Commission {
    title: "The Sitting Duck",
    remark: "Long, uneven things turn over without being asked.",
    object: :door_key,
    throw: Throw { height: 220, reach: 330, swing: -20, tilt: 70, spin: -68 },
  },
  Commission {
    title: "The Garden Gnome",
    remark: "My masterpiece. I was aiming for something else.",
    object: :hammer,
    throw: Throw { height: 240, reach: 325, swing: -60, tilt: -45, spin: 50 },
  },
]

pub fn Commission.target(self) -> Target {
  claim result.object == @object and result.throw == @throw

  Target.record(@object, @throw) else panic("a commission's throw crosses the beam")
}

// A profile that isn't in the book. The cutter throws at random until one is worth keeping.
pub fn stranger(number: u32) -> Commission {
  claim result.throw.passage() == :through

  var dice = random.new(number)
  object = Object.all[dice.below(Object.all.size)]
  loop {
    throw = Throw {
      height: 90 + dice.below(140),
      reach: 320 + dice.below(260),
      swing: dice.below(181) - 90,
      tilt: dice.below(141) - 70,
      spin: dice.below(141) - 70,
    }

    if is_worth_keeping(object, throw) {
      return Commission {
        title: "Stranger No. {number}",
        remark: "This one came in off the street. I threw with my eyes shut.",
        object,
        throw,
      }
    }
  }
}

// Its shadow should be well inside the light, and shouldn't be matched without touching a dial.
fn is_worth_keeping(object: Object, throw: Throw) -> Bool {
  throw.position(throw.seconds_to_beam()).y.abs() < 0.3
    and Target.record(object, throw) is some(target)
    and target.score(Throw {}).map(stars) == 0
}
