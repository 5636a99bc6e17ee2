// Arrangements of gears, and whether an inventory can supply them. All of a machine's gears have
// the same size of tooth, so a gear is known by its number of teeth.

pub const max_teeth = 65_535

pub type Teeth = Int where 1 <= it <= max_teeth

// A gear, and the one that it drives.
pub data Pair { driver: Teeth, driven: Teeth }

// A train of two runs from the drive shaft to the lead screw. In a train of four, the first pair
// runs from the drive shaft to a stud, and the second from the stud to the lead screw. The two
// gears on the stud turn together. In a train of three, an idler on the stud meshes with both ends.
pub type Train = two(Pair) | three(ends: Pair, idler: Teeth) | four(first: Pair, second: Pair)

// Lists the gears in order, from the drive shaft to the lead screw.
pub fn Train.gears(self) -> List<Teeth> {
  match self {
    :two(pair) => [pair.driver, pair.driven]
    :three(ends, idler) => [ends.driver, idler, ends.driven]
    :four(first, second) => [first.driver, first.driven, second.driver, second.driven]
  }
}

spec fn copies_in(pair: Pair, teeth: Teeth) -> Int {
  (if pair.driver == teeth { 1 } else { 0 }) + (if pair.driven == teeth { 1 } else { 0 })
}

pub spec fn copies_used(train: Train, teeth: Teeth) -> Int {
  match train {
    :two(pair) => copies_in(pair, teeth)
    :three(ends, idler) => copies_in(ends, teeth) + (if idler == teeth { 1 } else { 0 })
    :four(first, second) => copies_in(first, teeth) + copies_in(second, teeth)
  }
}

pub spec fn can_supply(inventory: [Teeth], train: Train) -> Bool {
  every teeth: Teeth {
    copies_used(train, teeth) <= inventory.count(gear => gear == teeth)
  }
}

// The inventory has an item for each copy of a gear.
pub fn Train.is_in_stock(self, inventory: [Teeth]) -> Bool {
  claim result == can_supply(inventory, self)

  needed = @gears()
  needed.all(teeth => needed.count(gear => gear == teeth) <= inventory.count(gear => gear == teeth))
}
