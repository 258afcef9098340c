// How far a dispute has got.

pub type Stage = choosing | reviewing | voting | tied | settled | withdrawn

pub table Stage.leads_to(self, next: Stage) -> Bool {
  :choosing                          | :reviewing => true
  :reviewing                         | :voting    => true
  :voting                            | :tied      => true
  :voting or :tied                   | :settled   => true
  :choosing or :reviewing or :voting | :withdrawn => true
  _                                  | _          => false
}

// Sides never unlock, and a dispute that's over never reopens.
claim every stage: Stage { not stage.leads_to(:choosing) }

claim every next: Stage {
  not Stage.settled.leads_to(next) and not Stage.withdrawn.leads_to(next)
}

pub fn Stage.is_open(self) -> Bool { self is not (:settled | :withdrawn) }
