// The yard, and what can be seen of it from the fence. The fence runs along the back, the holes
// along the front, and the props stand halfway between. Each x is a percentage of the yard's width.

pub table Spot | label: Str | x: Int {
  poppy        | "Poppy"    | 10
  daisy        | "Daisy"    | 30
  clover       | "Clover"   | 50
  tulip        | "Tulip"    | 70
  iris         | "Iris"     | 90
}

pub table Gap | x: Int {
  far_left    | 20
  left        | 40
  right       | 60
  far_right   | 80
}

pub const prop_width = 10

pub type PropKind = bush | kennel | barrow

pub data Prop { kind: PropKind, x: u8 }

pub data Yard { props: List<Prop> }

pub fn Yard.is_in_sight(self, gap: Gap, spot: Spot) -> Bool {
  // The straight line from the gap to the hole passes to one side of every prop.
  claim result == every prop in @props {
    gap.x + spot.x < 2 * Int(prop.x) - prop_width or gap.x + spot.x > 2 * Int(prop.x) + prop_width
  }

  crossing = (gap.x + spot.x) / 2
  @props.all(prop => (crossing - Int(prop.x)).abs() > prop_width / 2)
}

// In each of these, every hole is hidden from one or two of the gaps. So no hole is always safe,
// and none is hopeless.
pub const layouts: List<[u8; 3]> = [
  [25, 45, 75],
  [25, 55, 75],
  [35, 45, 75],
  [25, 55, 65],
  [15, 45, 65],
  [35, 55, 85],
]
