fn one(vessel: VesselId, least: Int, most: Int, effort: Int = 1) -> Fit {
  Fit { vessels: [vessel], least, most, effort }
}

fn vessels_for(liters: Int) -> List<List<VesselId>> {
  qvevri = [one(0, 475, 500, effort: 5), one(1, 285, 300), one(2, 190, 200)]
  fits(liters, qvevri, [one(3, 19, 20)]).map(fit => fit.vessels)
}

expect vessels_for(480) == [[1, 2], [0]]
expect vessels_for(320) == [[1, 3]]
expect vessels_for(19) == [[3]]

// This is too much for the 300 L qvevri alone, and too little to fill the jar as well.
expect vessels_for(303).is_empty()
