import ./samples

test "a core isn't visited once its last mix has retired, and is dropped when that's cleared away" {
  var cores = SharedCores.new()
  graph = samples.series([5])
  for id in 0..2 {
    cores.add(3 * id, Mix.new(id, graph, 10, proof_only([3 * id]), 0), graph, proof_only([]))
  }

  cores.close(0, mix: 0, now: 0)
  cores.try_to_retire(0, 0, 10, job => job.declared_cost, _ => {})
  expect cores.tenant(0, 0).is_retired() and cores.busy.members() == [3]

  cores.clear_away(0, mix: 0)
  expect cores.cores[0] is none
  cores.run_until(25, job => job.declared_cost, _ => {})
  expect cores.tenant(3, 1).mix.stats(25).delivered == 3
}
