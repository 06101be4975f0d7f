// A plan, which lists the characteristics of a part and the limits for each.

part of guardband

// A characteristic's name. Two names match only if they're spelled exactly alike. It's a
// UnitName because reports print it too, so it mustn't hold anything that could hide the mark.
pub type Name = UnitName where not it.is_empty()

pub data Characteristic { name: Name, limits: Limits }

pub type Plan {
  pub readonly characteristics: List<Characteristic>,
  // The unit of each characteristic's limits, so that a reading can be checked without a search.
  units: Map<Name, Unit>,
}
  claim @characteristics.size > 0
  claim has_no_repeat(@characteristics)
  claim every characteristic in @characteristics {
    @units.get(characteristic.name) == characteristic.limits.unit
  }
  claim every name, _ in @units {
    any characteristic in @characteristics { characteristic.name == name }
  }

pub type PlanRefusal = empty_plan | duplicate_name(Name)

PlanRefusal is Shown {
  fn text(self) -> Text {
    match self {
      :empty_plan => "the plan has no characteristics"
      :duplicate_name(name) => "the plan has more than one characteristic named \"{name}\""
    }
  }
}

// Makes a plan of these characteristics, in this order.
pub fn Plan.new(take characteristics: List<Characteristic>) -> Plan fails PlanRefusal uses nothing {
  spec given = old characteristics

  claim succeeds == (given.size > 0 and has_no_repeat(given))
  claim if succeeds { identical(result.characteristics, given) }
  claim (fails :empty_plan) == (given.size == 0)

  // The name at fault is the first to appear a second time.
  claim if fails :duplicate_name(name) {
    any at in 0..given.size {
      given[at].name == name and has_no_repeat(given[..at]) and not has_no_repeat(given[..at + 1])
    }
  }

  if characteristics.is_empty() { fail :empty_plan }

  var units = Map<Name, Unit>()
  for at, characteristic in characteristics {
    invariant has_no_repeat(characteristics[..at])
    invariant every done in characteristics[..at] { units.get(done.name) == done.limits.unit }
    invariant every name, _ in units {
      any done in characteristics[..at] { done.name == name }
    }

    if units.has(characteristic.name) { fail :duplicate_name(characteristic.name) }
    units[characteristic.name] = characteristic.limits.unit
  }

  Plan { characteristics, units }
}

spec fn has_no_repeat(characteristics: [Characteristic]) -> Bool {
  every later in 0..characteristics.size {
    every earlier in 0..later { characteristics[earlier].name != characteristics[later].name }
  }
}
