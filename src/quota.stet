// How much one member may add. Nothing is ever removed, so without a quota one member could fill
// the memory that a lower figure needs to reopen services.
import error
import ./component { Catalog }
import ./service { Services }

pub const max_services = 300
pub const max_components = 2_000

// A member's idempotency keys may take 50 MB, and each takes about 1,000 bytes besides its reply.
// This many cover a day in which they register, confirm and list the needs of their whole quota.
pub const max_keys = 10_000
pub const max_kept_reply = 3_000
pub const key_lifetime = 24h

pub fn check_may_submit(services: Services, member_id: Text) {
  if services.count_by(it => it.added_by, member_id) >= max_services {
    fail error.conflict("a member may submit 300 services in all", code: "over_quota")
  }
}

pub fn check_may_register(components: Catalog, member_id: Text) {
  if components.count_by(it => it.added_by, member_id) >= max_components {
    fail error.conflict("a member may register 2,000 components in all", code: "over_quota")
  }
}
