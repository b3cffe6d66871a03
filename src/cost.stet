// The size of a change to a palette, which the search keeps as low as it can. It's the total of the
// distances and the points, and a little more for each changed color.
import ./distance { Distance }
import ./opacity { Points }

pub type Cost = Decimal(2)

// With this, a second color isn't touched for a saving that nobody could see.
pub const cost_of_a_change: Cost = 1

pub fn cost_of_distance(distance: Distance) -> Cost { Cost.units(distance.units) }
pub fn cost_of_points(points: Points) -> Cost { Cost.units(points.units) }
