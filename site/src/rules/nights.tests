test "no night has anyone twice, or starts them in two lines" {
  for night in Classic.all {
    crew = night.volunteers().map(volunteer => volunteer.bather)
    lined_up = night.rooms().flat_map(plan => plan.first_line)
    expect Set.of(crew).size == crew.size and Set.of(lined_up).size == lined_up.size
    expect lined_up.all(bather => crew.has(bather))
  }
}
