// Wrenfield's points schedule: what earns points, who judges it, and what the points buy.

pub table Department | title: Str {
  housing            | "Housing"
  parks              | "Parks"
  transportation     | "Transportation"
  environment        | "Environment"
  design             | "Urban Design"
}

pub table Criterion | title: Str            | department: Department {
  affordable_homes  | "Affordable homes"    | :housing
  family_homes      | "Family-sized homes"  | :housing
  open_space        | "Public open space"   | :parks
  tree_cover        | "Tree cover"          | :parks
  walking           | "Walking and transit" | :transportation
  cycling           | "Bicycle parking"     | :transportation
  stormwater        | "Stormwater"          | :environment
  energy            | "Energy"              | :environment
  frontage          | "Active frontage"     | :design
  heritage          | "Heritage"            | :design
}

// The extra floor area that a proposal asks for, and the firm points that it needs to get it.
pub table Bonus | percent: Int | target: Int {
  small         | 10           | 40
  medium        | 20           | 55
  large         | 30           | 70
}

// Both areas are in square feet. A part of a square foot isn't granted.
pub fn Bonus.extra_area(self, floor_area: Int) -> Int {
  claim if floor_area >= 0 { result * 100 <= floor_area * @percent < (result + 1) * 100 }

  floor_area * @percent / 100
}

pub const total_points = 100

pub type Points = Int where 0 <= it <= total_points

// A score that a reviewer can give, and what the drawings have to show for it.
pub data Step { points: Points, standard: Text }

// From the lowest to the highest.
pub table Criterion.steps(self) -> List<Step> {
  :affordable_homes => [
    step(0, "Under 10% of homes are affordable"),
    step(8, "10% of homes are affordable"),
    step(14, "15% of homes are affordable"),
    step(20, "25% of homes are affordable"),
  ]
  :family_homes     => [
    step(0, "Under 15% of homes have three bedrooms"),
    step(4, "15% of homes have three bedrooms"),
    step(8, "30% of homes have three bedrooms"),
  ]
  :open_space       => [
    step(0, "Under 10% of the site is open to the public"),
    step(5, "10% of the site is open to the public"),
    step(10, "20% of the site is open to the public"),
    step(15, "30% of the site is open to the public"),
  ]
  :tree_cover       => [
    step(0, "Grown trees will shade under 15% of the site"),
    step(3, "Grown trees will shade 15% of the site"),
    step(6, "Grown trees will shade 25% of the site"),
    step(10, "Grown trees will shade 35% of the site"),
  ]
  :walking          => [
    step(0, "Sidewalks meet only the minimum"),
    step(3, "Sidewalks are 12 feet wide"),
    step(6, "Wide sidewalks, and a path through the block"),
    step(9, "Wide sidewalks, a path and a sheltered bus stop"),
  ]
  :cycling          => [
    step(0, "Under one secure space per home"),
    step(3, "One secure space per home"),
    step(6, "One secure space per bedroom"),
  ]
  :stormwater       => [
    step(0, "The site holds under an inch of rain"),
    step(5, "The site holds an inch of rain"),
    step(9, "The site holds two inches of rain"),
  ]
  :energy           => [
    step(0, "The building meets only the energy code"),
    step(3, "The building is all electric"),
    step(6, "All electric, and 25% better than the code"),
    step(9, "The building makes as much energy as it uses"),
  ]
  :frontage         => [
    step(0, "Shops and doors line under half of the street"),
    step(4, "Shops and doors line half of the street"),
    step(7, "Shops and doors line three quarters of the street"),
  ]
  :heritage         => [
    step(0, "Nothing historic is kept"),
    step(4, "A historic facade is kept"),
    step(7, "A whole historic building is restored"),
  ]
}

fn step(points: Points, standard: Str) -> Step { Step { points, standard } }

pub fn Criterion.has_step(self, points: Int) -> Bool { @steps().any(it => it.points == points) }

pub fn Criterion.most(self) -> Points {
  claim @has_step(result) and (every other in @steps() { other.points <= result })

  @steps().last()?.points else 0
}

// What a score of this many points says about the proposal.
pub fn Criterion.standard_for(self, points: Int) -> Text {
  @steps().last_where(it => it.points <= points)?.standard else ""
}

pub fn Department.criteria(self) -> List<Criterion> {
  Criterion.all.filter(criterion => criterion.department == self)
}
