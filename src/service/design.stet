// The design that a service is judged by, which follows its components' needs.
part of service

// What a proposal's model expands to, with all that its components need. The design is frozen since
// a change copies each row several times, and this keeps the largest reopening a third faster.
pub type Expansion = as_written | with_needs(Frozen<Design>) | too_large

pub spec fn Expansion.is_of(self, model: Group, needs: Needs) -> Bool {
  match self {
    :as_written => needs.is_empty()
    :with_needs(design) => design.is_sound() and design.model == model and design.needs == needs
    :too_large => false
  }
}

// Fails if the model doesn't fit with these needs.
pub fn Expansion.new(written: Design, take needs: Needs) -> Expansion {
  claim if succeeds { result.is_of(written.model, old needs) }

  if needs.is_empty() { :as_written } else { :with_needs(Frozen.of(Design(written.model, needs))) }
}

// What the service is judged by. For one that no longer fits, that's its model as written.
pub fn Service.design(self) -> read Design {
  match @expansion {
    :with_needs(design) => design
    :as_written | :too_large => @proposal.design
  }
}

// Whether it's small enough to calculate, with all that it reaches.
pub fn Service.fits(self) -> Bool { @expansion is not :too_large }

// Whether its diagrams are those of its model, as it's written and with the needs that it has
// saved.
pub spec fn Service.is_sound(self) -> Bool {
  @proposal.design.is_sound()
    and @proposal.design.needs.is_empty()
    and @design().is_sound()
    and @design().model == @proposal.design.model
}

// Whether the service fits, and its design has all of today's needs and no others.
pub spec fn Service.is_current(self, catalog: Catalog) -> Bool {
  @fits() and @design().is_current(catalog)
}

pub fn Service.follow_needs(edit self, catalog: Catalog) {
  claim identical(self, Service { ..old self, expansion: @expansion })
  claim if (old self).is_sound() { @is_sound() and (not @fits() or @is_current(catalog)) }

  {
    needs = @proposal.design.current_needs(catalog)
    if not @fits() or needs != @design().needs { @expansion = Expansion(@proposal.design, needs) }
  } catch _ {
    @expansion = :too_large
  }
}
