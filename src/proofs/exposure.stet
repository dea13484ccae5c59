part of exposure

spec fn are_together(both: [Block], runs: [Block], faults: [Block]) -> Bool {
  every machine: Int, second: Int {
    is_covered(both, machine, second)
      == (is_covered(runs, machine, second) or is_covered(faults, machine, second))
  }
}

proof fn shared_area(runs: [Block], faults: [Block], both: [Block]) {
  require are_together(both, runs, faults)
  claim range_list(0, max_machines).sum(machine => exposed_on(runs, faults, machine))
    == area(runs) + area(faults) - area(both)

  prove every machine in 0..max_machines {
    exposed_on(runs, faults, machine) + seconds_on(both, machine)
      == seconds_on(runs, machine) + seconds_on(faults, machine)
  }
}

proof fn shared_is_part(runs: [Block], faults: [Block]) {
  claim 0
    <= range_list(0, max_machines).sum(machine => exposed_on(runs, faults, machine))
    <= area(runs)
}

proof fn part_is_no_more(part: [Block], all: [Block]) {
  require are_among(part, all)
  claim 0 <= area(part) <= area(all)
}
