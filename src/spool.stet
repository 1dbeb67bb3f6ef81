// All that the daemon knows, and every way that it can change. Nothing here touches the system.
import json { Json }
import ./booklet { Booklet, Copies }
import ./labels { Name, Paper }
import ./layout { Design }

pub const max_booklets = 500

pub type Refusal = name_taken(Name) | too_many_booklets | service_passed | page_count(Size)

pub type Spool {
  // In the order that they were submitted.
  pub readonly booklets: Map<Name, Booklet> = Map(),
  pub readonly paper: Paper? = none,
}

pub Spool is Json { is_saved = true }

pub fn Spool.new() -> Spool { Spool {} }

pub fn Spool.load(edit self, paper: Paper) { @paper = paper }

pub fn Spool.submit(edit self, name: Name, service: Moment, copies: Copies, design: Design) {
  if @booklets.has(name) { fail Refusal.name_taken(name) }
  if @booklets.size >= max_booklets { fail Refusal.too_many_booklets }
  @booklets[name] = Booklet.new(service, copies, design)
}

// Of two booklets with the same service time, the one that was submitted first comes first.
pub fn Spool.by_service_time(self) -> List<Name> {
  @booklets.keys().sorted_by(name => @booklets[name].service)
}
