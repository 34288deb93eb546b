// One setter or hatcher.

pub type Kind = setter | hatcher
pub type Capacity = Int where 1 <= it <= 2_000  // In trays.

pub data Machine { kind: Kind, capacity: Capacity }
