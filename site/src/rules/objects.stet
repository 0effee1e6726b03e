// The things that get thrown. Each is drawn up in profile, in whatever units suited it.
import ./bodies { Body }
import ./geometry { Rotation, xy, xyz }
import ./parts { Part, block, hoop, rod, slab, turned }

pub table Object | noun: Str {
  teapot         | "teapot"
  boot           | "boot"
  chair          | "chair"
  umbrella       | "umbrella"
  watering_can   | "watering can"
  door_key       | "key"
  frying_pan     | "frying pan"
  hammer         | "hammer"
}

// The object as it's held, ready to throw.
pub fn Object.body(self) -> Body {
  Body(match self {
    :teapot => teapot()
    :boot => boot()
    :chair => held_at(chair(), yaw: -55, pitch: 14)
    :umbrella => umbrella()
    :watering_can => watering_can()
    :door_key => door_key()
    :frying_pan => frying_pan()
    :hammer => hammer()
  })
}

fn held_at(parts: [Part], yaw: F64 = 0, pitch: F64 = 0) -> List<Part> {
  turn = Rotation.from_rotation_vector(xyz(pitch.to_radians(), 0, 0))
    .times(Rotation.from_rotation_vector(xyz(0, yaw.to_radians(), 0)))
  parts.map(part => part.mapped(corner => turn.rotate(corner)))
}

fn teapot() -> List<Part> {
  belly = turned(:china, [xy(5, 0), xy(7.6, 2.5), xy(8.4, 6), xy(7.4, 9.5), xy(4.8, 12)])
  lid = turned(:enamel, [xy(5, 12), xy(3.6, 13.3), xy(1, 14)])
  knob = turned(:brass, [xy(0.7, 14), xy(1.4, 15.3), xy(0.6, 16.4)], sides: 8)
  spout = rod(:china, [xy(7, 4.2), xy(11, 6), xy(12.8, 10), xy(15.6, 12.8)], 2.3, end_radius: 1.0)
  grip = [xy(-7, 9.6), xy(-10.6, 11.4), xy(-13.8, 9.8), xy(-14, 6), xy(-11.2, 3.4), xy(-7.4, 2.8)]
  spout + rod(:enamel, grip, 1.0) + [belly, lid, knob]
}

fn boot() -> List<Part> {
  [
    slab(:leather, [xy(-4.8, 3), xy(4, 3), xy(4, 11.5), xy(-4, 11.5), xy(-5.3, 6)], 8),
    slab(:leather, [xy(4, 3), xy(9, 1), xy(19, 1), xy(19.6, 3), xy(18, 5.2), xy(4, 11.5)], 8),
    slab(:wood, [xy(9, 0), xy(19.8, 0), xy(19.8, 1), xy(8, 1)], 8.8),
    slab(:wood, [xy(-4, 0), xy(1.6, 0), xy(2, 3), xy(-5, 3)], 8.4),
    turned(:leather, [xy(4, 11.5), xy(5.2, 24)]),
    turned(:wood, [xy(5.8, 24), xy(6.3, 29)]),
  ]
}

fn chair() -> List<Part> {
  var parts: List<Part> = [block(:wood, 46, 6, 46), block(:cloth, 35, 4, 40).moved(3, 5, 0)]
  for z in [-19.0, 19.0] {
    for x in [-19.0, 19.0] { parts.push(block(:wood, 7, 40, 7).moved(x, -23, z)) }
    parts.push(block(:wood, 7, 48, 7).moved(-19, 27, z))
  }

  parts + [block(:wood, 4, 12, 31).moved(-19, 42, 0), block(:wood, 4, 7, 31).moved(-19, 23, 0)]
}

fn umbrella() -> List<Part> {
  canopy = turned(:cloth, [xy(42, 0), xy(35, 13), xy(21, 23), xy(2, 27)], sides: 10)
  tip = turned(:brass, [xy(2, 27), xy(1, 36)], sides: 6)
  shaft = turned(:brass, [xy(1.8, -38), xy(1.8, 0)], sides: 6)
  crook = [xy(0, -38), xy(0, -48), xy(3, -54), xy(9, -56), xy(15, -53), xy(17, -46)]
  rod(:wood, crook, 3) + [canopy, tip, shaft]
}

fn watering_can() -> List<Part> {
  drum = turned(:enamel, [xy(9, 0), xy(8.5, 19), xy(5, 21)])
  spout = rod(:enamel, [xy(8, 4), xy(24, 19)], 2.4, end_radius: 1.4)
  rose = rod(:brass, [xy(24, 19), xy(27.8, 22.6)], 1.4, end_radius: 4.6)
  grip = [xy(-8.2, 17), xy(-13.5, 18.6), xy(-17.4, 14.6), xy(-16, 8), xy(-8.4, 3)]
  spout + rose + rod(:brass, grip, 1.3) + [drum]
}

fn door_key() -> List<Part> {
  bow = hoop(:brass, [xy(5, 0), xy(6.5, 1.8), xy(9, 1.2), xy(9, -1.2), xy(6.5, -1.8)])
  collar = rod(:brass, [xy(8.8, 0), xy(12, 0)], 3.2)
  shank = rod(:brass, [xy(12, 0), xy(36, 0)], 2.1)
  bit = [
    block(:brass, 10, 3.5, 2.4).moved(29, -3.65, 0),
    block(:brass, 3.5, 4.5, 2.4).moved(25.75, -7.65, 0),
    block(:brass, 3.5, 4.5, 2.4).moved(32.25, -7.65, 0),
  ]

  held_at(bow, pitch: 90) + collar + shank + bit
}

fn frying_pan() -> List<Part> {
  base = turned(:iron, [xy(10, -3), xy(10, -2.4)])
  wall = hoop(:iron, [xy(10, -3), xy(13.6, 2), xy(12.8, 2), xy(10, -2.4)])
  tang = block(:iron, 5, 2.6, 1.4).moved(15.5, 0, 1.2)
  grip = rod(:wood, [xy(18, 0), xy(31, 0)], 1.9, end_radius: 2.4).map(part => part.moved(0, 0, 1.2))
  held_at(wall + [base], pitch: 90) + grip + [tang]
}

fn hammer() -> List<Part> {
  handle = turned(:wood, [xy(1.6, -24), xy(2.2, -22), xy(1.5, -2.5)], sides: 8)
  neck = rod(:iron, [xy(2.5, 0), xy(5, 0)], 1.7)
  face = rod(:iron, [xy(5, 0), xy(8, 0)], 2.7)
  claw = rod(:iron, [xy(-2.5, 0.2), xy(-6, 0), xy(-9, -1.6), xy(-11, -4.6)], 2.3, end_radius: 0.6)
  neck + face + claw + [handle, block(:iron, 5, 5, 4.4)]
}
