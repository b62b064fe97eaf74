test "handovers come in order of time and then id, and are kept once they're made" {
  var agenda = Agenda.new()
  for (time, mix) in [(20, 0), (10, 2), (10, 1)] { agenda.add(Handover { time, mix }) }
  expect agenda.first() == Handover { time: 10, mix: 1 }

  agenda.put_off(Handover { time: 10, mix: 1 }, 30)
  while agenda.first() is some(first) and first.time < 30 { agenda.mark_made(first) }
  expect agenda.pop_made() == 0 and agenda.pop_made() == 2 and agenda.pop_made() is none
  expect agenda.first() == Handover { time: 30, mix: 1 }
}
