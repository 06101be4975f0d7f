// A plan, which lists the characteristics of a part and the limits for each.

part of guardband

// A characteristic's name. Two names match only if they're spelled exactly alike.
pub type Name = UnitName where not it.is_empty()

pub data Characteristic { name: Name, limits: Limits }

pub type Plan {
  pub readonly characteristics: List<Characteristic>,
  // The unit of each characteristic's limits, so that a reading can be checked without a search.
  units: Map<Name, Unit>,
}

pub type PlanRefusal = empty_plan | duplicate_name(Name)

PlanRefusal is Shown {
  fn text(self) -> Text {
    match self {
      :empty_plan => "the plan has no characteristics"
      :duplicate_name(name) => "the plan has more than one characteristic named \"{name}\""
    }
  }
}

// Makes a plan of these characteristics, in this order.
pub fn Plan.new(take characteristics: List<Characteristic>) -> Plan fails PlanRefusal uses nothing {
  if characteristics.is_empty() { fail :empty_plan }

  var units = Map<Name, Unit>()
  for characteristic in characteristics {
    if units.has(characteristic.name) { fail :duplicate_name(characteristic.name) }
    units[characteristic.name] = characteristic.limits.unit
  }

  Plan { characteristics, units }
}
