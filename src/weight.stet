// Weights as people state them, and the range that a rough one stands for.
import ./input { UnclearPoint, may_mark_thousands }
import ./money { Percent }

// A weight is a whole number of milligrams.
pub type Kilograms = Decimal(6)
pub type Mass = Kilograms where it > 0

// The parcel is assessed at `likely`, and the scales could show anything from `least` to `most`.
pub data Weight { least: Mass, likely: Mass, most: Mass } where least <= likely <= most

// How far a stated weight may be from the true one.
pub type Tolerance = Percent where it < 100, "must be below 100"

pub fn Weight.exact(mass: Mass) -> Weight { Weight { least: mass, likely: mass, most: mass } }

pub fn Weight.is_rough(self) -> Bool { @least < @most }

// True if the mass is over ten times the top of this range, or under a tenth of its bottom.
pub fn Weight.is_far_from(self, mass: Mass) -> Bool {
  mass.units > i128(@most.units) * 10 or i128(mass.units) * 10 < @least.units
}

pub spec fn Weight.allows(self, mass: Kilograms) -> Bool { @least <= mass <= @most }

// Returns none if the heavier end is too large to hold.
pub fn Weight.around(stated: Mass, tolerance: Tolerance) -> Weight? {
  claim if result is some(weight) {
    every mass: Mass {
      weight.allows(mass)
        == ((mass.units - stated.units).abs() * money.whole <= stated.units * tolerance.units)
    }
  }

  margin = stated.units.mul_div(tolerance.units, money.whole, :down) else never
  most = try stated.units.checked_add(margin)
  Weight { least: stated - Kilograms.units(margin), likely: stated, most: Kilograms.units(most) }
}

// Reads "1.2 kg", which is rough by the tolerance, or a range such as "400 to 600 g".
pub fn read_stated(text: Str, tolerance: Tolerance) -> Weight? {
  (first, second) = text.cut_text(" to ")
  upper = second else return Weight.around(try read_mass(text), tolerance)
  most = try read_mass(upper)
  least = try (read_mass(first) else read_mass("{first} {(try unit_of(upper)).name}"))
  if least > most { return none }
  Weight { least, likely: least + (most - least).div(2, :up), most }
}

// Reads a weight with its unit, such as "350 g" or "1.2kg". Fails if its point is unclear.
pub fn read_mass(text: Str) -> Mass? {
  unit = try unit_of(text)
  figure = text.trim().trim_suffix(unit.name).trim()
  number = try Kilograms.read(figure)
  unsigned = figure.trim_prefix("+")
  if unit is :g and may_mark_thousands(unsigned) {
    fail UnclearPoint { figure: unsigned, unit: :grams }
  }

  if number.units % unit.per_kilogram != 0 { return none }
  Mass.of(Kilograms.units(number.units / unit.per_kilogram))
}

// "kg" has to come first, since it ends with "g" too.
table Unit | per_kilogram: Int {
  kg       | 1
  g        | 1000
}

fn unit_of(text: Str) -> Unit? {
  Unit.all.first_where(unit => text.trim().ends_with(unit.name))
}
