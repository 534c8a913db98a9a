// The uses that a deck segment can be put to.
import ./gravity { Gravity }

// A part may go on a deck whose gravity is from `lightest` to `heaviest`. One room of it `serves`
// that many people and weighs that many `tonnes`. Vital parts are given floor before the others.
pub table Part | label: Str | lightest: Gravity | heaviest: Gravity | serves: Int | tonnes: Int
    | is_vital: Bool {
  bedrooms    | "Bedrooms"      | 70 | 110 | 16   | 40  | true
  air_works   | "Air works"     | 0  | 150 | 80   | 120 | true
  water_tanks | "Water tanks"   | 5  | 160 | 100  | 600 | true
  farms       | "Farms"         | 20 | 120 | 32   | 110 | true
  reactor     | "Reactors"      | 0  | 60  | 250  | 800 | true
  docks       | "Docks"         | 0  | 30  | 500  | 200 | true
  clinic      | "Clinics"       | 60 | 105 | 200  | 50  | true
  canteens    | "Canteens"      | 40 | 120 | 60   | 50  | false
  orchards    | "Orchards"      | 45 | 110 | 36   | 320 | false
  pool        | "Pools"         | 30 | 110 | 100  | 500 | false
  school      | "Schools"       | 80 | 105 | 120  | 40  | false
  workshops   | "Workshops"     | 10 | 90  | 80   | 160 | false
  gym         | "Gyms"          | 90 | 160 | 150  | 60  | false
  theater     | "Theaters"      | 30 | 110 | 200  | 60  | false
  flying_hall | "Flying halls"  | 0  | 30  | 1000 | 20  | false
  observatory | "Observatories" | 0  | 40  | 1000 | 70  | false
}

pub type Comfort = Part where not it.is_vital

pub fn Part.allows(self, gravity: Gravity) -> Bool { @lightest <= gravity <= @heaviest }

pub fn Part.is_heavy(self) -> Bool { @tonnes >= 500 }

pub fn Part.rooms_for(self, people: Size) -> Size {
  // That's enough for everyone, and one room fewer wouldn't be.
  claim result * @serves >= people
  claim (result - 1) * @serves < people

  people.ceil_div(@serves)
}

expect Part.bedrooms.allows(70) and Part.bedrooms.allows(110)
expect not Part.bedrooms.allows(69) and not Part.bedrooms.allows(111)
expect [0, 1, 16, 17].map(people => Part.bedrooms.rooms_for(people)) == [0, 1, 1, 2]
