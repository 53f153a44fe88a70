// Chooses runs by what both stages allow, so an access that's marked is one that a run lacks.
pub module

import snapshot/permissions { Access }
import ./span { Span }

pub type Demand = either | allowed | denied

pub data Filter {
  reading: Demand = :either,
  writing: Demand = :either,
  executing: Demand = :either,
}

pub fn Filter.demand(self, access: Access) -> Demand {
  match access {
    :reading => @reading
    :writing => @writing
    :executing => @executing
  }
}

pub fn Filter.is_clear(self) -> Bool {
  claim result == every access: Access { @demand(access) is :either }

  self == Filter {}
}

// Returns the filter with the next demand on this access.
pub fn Filter.cycled(self, access: Access) -> Filter {
  next: Demand = match @demand(access) {
    :either => :allowed
    :allowed => :denied
    :denied => :either
  }

  match access {
    :reading => Filter { ..self, reading: next }
    :writing => Filter { ..self, writing: next }
    :executing => Filter { ..self, executing: next }
  }
}

pub fn Filter.keeps(self, span: Span) -> Bool {
  // A run is kept exactly when it meets every demand.
  claim if span.backing is :run(_, _, effective) {
    result == every access: Access {
      match @demand(access) {
        :either => true
        :allowed => effective.allowed.allows(access)
        :denied => not effective.allowed.allows(access)
      }
    }
  }

  // A hole has no permissions, so it can't pass for a read-only run. Only a clear filter keeps it.
  claim if span.backing is not :run(_, _, _) { result == @is_clear() }

  :run(_, _, effective) = span.backing else return @is_clear()
  meets(@reading, effective.allowed.is_readable)
    and meets(@writing, effective.allowed.is_writable)
    and meets(@executing, effective.allowed.is_executable)
}

table meets(demand: Demand, is_allowed: Bool) -> Bool {
  :allowed | false => false
  :denied  | true  => false
  _        | _     => true
}
