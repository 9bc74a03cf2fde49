// Comparing places with that of the first player who doesn't fit is the same as counting heads.
part of qualifying

proof fn sides_of_the_cut(stayed: [Standing], places: Int, cut: Int) {
  require is_best_first(stayed), 0 <= places < stayed.size, cut == stayed[places].place

  spec above = stayed.filter(own => own.place < cut)
  spec level = stayed.filter(own => own.place == cut)
  spec undecided = stayed.filter(own => is_undecided(own, places, stayed))
  claim above.size <= places < above.size + level.size
  claim identical(stayed.filter(own => is_through(own, places, stayed)), above)
  claim if above.size < places { identical(undecided, level) } else { undecided.is_empty() }

  room_above(stayed, places, cut)
  room_above(stayed, places, cut + 1)
  next_place(stayed, cut)
  prove every own in stayed { is_through(own, places, stayed) == (own.place < cut) }

  prove every own in stayed {
    is_undecided(own, places, stayed) == (own.place == cut and above.size < places)
  }
}

proof fn room_above(stayed: [Standing], places: Int, place: Int) {
  require is_best_first(stayed), 0 <= places < stayed.size
  claim (count_above(stayed, place) <= places) == (place <= stayed[places].place)
}

proof fn next_place(stayed: [Standing], place: Int) {
  claim count_down_to(stayed, place) == count_above(stayed, place + 1)
  claim count_down_to(stayed, place)
    == count_above(stayed, place) + stayed.count(other => other.place == place)
}
