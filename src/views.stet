// What clients are shown. These types are apart from the stored ones, so that a field that's added
// to a row isn't sent by accident.
import json { Json }
import ./state { Laptop }

pub data OwnLaptop is Json { id: Text, name: Text }

pub fn for_owner(id: Str, laptop: Laptop) -> OwnLaptop { OwnLaptop { id, name: laptop.name } }

// `owner` is an employee's id.
pub data FleetLaptop is Json { id: Text, name: Text, owner: Text }

pub fn for_admin(id: Str, owner: Str, laptop: Laptop) -> FleetLaptop {
  FleetLaptop { id, name: laptop.name, owner }
}
