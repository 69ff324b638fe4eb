test "every way follows roads, takes as long as they do, and has no shortcut" {
  for from in Place.all {
    for to in Place.all {
      var here = from, minutes = 0
      for next in path(from, to) {
        expect has_road(here, next)
        minutes += minutes_between(here, next)
        here = next
      }

      expect minutes == minutes_between(from, to) and minutes == minutes_between(to, from)
      for next in Place.all.filter(place => has_road(from, place)) {
        expect minutes <= road_minutes(from, next) + minutes_between(next, to)
      }
    }
  }
}

expect path(:oworo, :ikoyi) == [:third_mainland, :obalende, :ikoyi]
expect path(:yaba, :yaba).is_empty()
expect minutes_between(:yaba, :surulere) == 14
expect bank_between(:ogba, :oshodi) == :ikeja
