test "an arc has its ends, may pass through north, and always allows level ground" {
  (arc, allowed) = each(
    (Arc { from: 45, to: 180 }, "-1 45 46 180"),
    (Arc { from: 315, to: 45 }, "-1 0 44 45 315 359"),
    (Arc { from: 45, to: 45 }, "-1 45"),
    (Arc { from: 46, to: 45 }, "-1 0 44 45 46 180 314 315 359"),
  )
  facings: List<Facing> = [-1, 0, 44, 45, 46, 180, 314, 315, 359]
  expect facings.filter(facing => arc.allows(facing)).map(facing => "{facing}").join(" ") == allowed
}
