// The order in which the booklets are needed.
part of spool

// Of two booklets with the same service time, the one that was submitted first comes first.
spec fn Spool.goes_before(self, first: Name, second: Name) -> Bool {
  at = @booklets.position(first) else return false
  other_at = @booklets.position(second) else return false
  (service, other_service) = (@booklets.value_at(at).service, @booklets.value_at(other_at).service)
  service < other_service or (service == other_service and at < other_at)
}

pub fn Spool.by_service_time(self) -> List<Name> {
  claim is_permutation(result, @booklets.keys())
  claim every at in 1..result.size {
    @booklets[result[at - 1]].service <= @booklets[result[at]].service
  }

  claim every later in 0..result.size {
    every at in 0..later { @goes_before(result[at], result[later]) }
  }

  names = @booklets.keys().sorted_by(name => @booklets[name].service)
  prove every later in 0..names.size {
    every at in 0..later { @goes_before(names[at], names[later]) }
  }

  names
}
