// A helper for simplex.tests, which compares the simplex method with the list of corners. It's here
// since it reads a private field. The tests of Corners itself are in region.tests.

pub fn is_empty(region: Corners) -> Bool { region.corners.all(it => it.denominator.is_zero()) }
