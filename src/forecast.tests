import ./planner { Sample, sample_queue }

test "a pot that fits waits for no more loads than there are pots ahead of it" (
  samples: List<Sample>,
) {
  kiln = Kiln { height: 40, shelf_area: 400 }
  waiting = sample_queue(samples)
  by_ticket = turns(kiln, waiting)
  for ahead, piece in waiting.filter(it => it.height <= 38 and it.area <= 400) {
    if ahead < loads_ahead {
      expect by_ticket.get(piece.ticket) is some(turn) and turn <= ahead + 1
    }
  }
}
