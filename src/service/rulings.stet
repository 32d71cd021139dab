// Reviewers' rulings on weak points, and where they're kept.
part of service

pub type Verdict = tolerated | must_fix
pub Verdict is Json

pub data Ruling { verdict: Verdict, reason: Reason, signed: Signature }

// The rulings on components that a model doesn't name, by service and component. A service may
// gather any number as needs come and go, and in its row they'd make a reopening too large to save.
pub type RulingsOnNeeds = store.Table<(Text, Text), Ruling>

pub fn Service.ruling_on(self, component: Name, key: Text, on_needs: RulingsOnNeeds) -> Ruling? {
  claim identical(result, @saved_ruling_on(component, key, on_needs))

  if @proposal.design.names.has(component) {
    @rulings.get(component)
  } else {
    on_needs.get((key, component))
  }
}

pub spec fn Service.saved_ruling_on(
  self,
  component: Name,
  key: Text,
  on_needs: RulingsOnNeeds,
) -> Ruling? {
  if @proposal.design.names.has(component) {
    @rulings.get(component)
  } else {
    on_needs.row((key, component))
  }
}
