pub fn is_empty(region: Corners) -> Bool { region.corners.all(it => it.denominator.is_zero()) }
