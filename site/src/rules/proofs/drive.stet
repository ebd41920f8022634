// Why the claims about one link hold for any vehicle, all along a curve.
part of drive

proof fn towing_rolls(poses: [Pose], vehicle: Vehicle, curve: Curve) {
  require curve.is_near_site(), poses.size == curve.stations.size
  require every step, pose in poses { stands_at(pose, vehicle, curve.stations[step].place) }
  require every step in 1..poses.size { is_towed_from(poses[step], poses[step - 1]) }
  claim only_rolls(poses, vehicle) and are_well_placed(poses)

  prove every step, pose in poses { keeps_lengths(pose, vehicle) and is_in_range(pose) } by {
    stands_whole(pose, vehicle, curve.stations[step].place)
  }

  prove every step in 1..poses.size { rolls_from(poses[step], poses[step - 1]) } by {
    never_slips(poses[step - 1].tractor.link, poses[step].tractor.link.lead)

    // The last body is the trailer, if there is one.
    never_slips(poses[step - 1].last_body().link, poses[step].last_body().link.lead)
  }
}

proof fn driving_on_stays_near_site(
  poses: [Pose],
  vehicle: Vehicle,
  start: Pose,
  heading: Direction,
) {
  spec end = start.tractor.link.lead

  require identical(poses.first(), some(start))
  require stands_at(start, vehicle, end), is_within(end, 3000.0)
  require every step in 1..poses.size {
    stands_at(poses[step], vehicle, place_on(vehicle, start, heading, step))
  }

  claim are_well_placed(poses)

  stands_whole(start, vehicle, end)
  prove every step in 1..poses.size { is_in_range(poses[step]) } by {
    stands_whole(poses[step], vehicle, place_on(vehicle, start, heading, step))
  }
}

spec fn is_in_range(pose: Pose) -> Bool {
  is_within(pose.tractor.link.lead, 4000.0) and is_within(pose.last_body().link.lead, 4000.0)
}

proof fn stands_whole(pose: Pose, vehicle: Vehicle, place: Point) {
  require stands_at(pose, vehicle, place), is_within(place, 3200.0)
  claim is_in_range(pose)
  claim keeps_lengths(pose, vehicle)

  // The truck and the trailer are each a link.
  spans_its_length(pose.tractor.link)
  spans_its_length(pose.last_body().link)
}

proof fn spans_its_length(link: Link) {
  require is_within(link.lead, 4000.0)
  claim spans(link, link.length)

  never_stretches(link)
}
