// How much one member may add. Nothing is ever removed, so without a quota one member could fill
// the memory that a lower figure needs to reopen services.

pub const max_services = 300
pub const max_components = 2_000
