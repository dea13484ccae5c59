part of exposure

proof fn shared_area(runs: [Block], faults: [Block]) {
  claim range_list(0, max_machines).sum(machine => exposed_on(runs, faults, machine))
    == area(runs) + area(faults) - area(runs + faults)

  prove every machine in 0..max_machines {
    exposed_on(runs, faults, machine) + seconds_on(runs + faults, machine)
      == seconds_on(runs, machine) + seconds_on(faults, machine)
  }
}

proof fn shared_is_part(runs: [Block], faults: [Block]) {
  claim 0
    <= range_list(0, max_machines).sum(machine => exposed_on(runs, faults, machine))
    <= area(runs)
}
