// Designs to start from.
import ./design { Design }
import ./parts { Part }

pub table Preset | label: Str {
  outpost        | "Outpost"
  village        | "Village"
  town           | "Town"
  city           | "City"
}

pub fn Preset.design(self) -> Design {
  match self {
    :outpost => Design {
      population: 160,
      radius: 57,
      spin: 36,
      parts: Part.all.filter(part => part != :gym),
    }
    :village => Design {}
    :town => Design { population: 960, radius: 130, spin: 26 }
    :city => Design { population: 2000, radius: 234, spin: 20 }
  }
}
