type SmallJob = Int where 0 <= it < 6

test "reversing turns each link around, and adds none" (lists: [List<SmallJob>; 6]) {
  var links = Links()
  for list in lists { links.push(list.map(job => Size(job))) }
  reversed = links.reversed()
  for from, list in lists {
    expect links.of(from) == list.map(job => u32(job))
    for to in 0..6 { expect reversed.of(to).has(u32(from)) == list.has(to) }
  }
}
