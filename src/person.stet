// Who did something, as it's kept in the records.
import error
import json { Json }
import server/saved_state { Tx }
import ./access

// Members are never renamed or removed, so a record can keep the name beside the id.
pub data Person { id: Text, name: Text }

// The member for whom a change is being made.
pub fn acting(tx: Tx) -> Person {
  member = tx.members.get(tx.user_id) else panic("only members make changes")
  Person { id: tx.user_id, name: member.name }
}

pub data Signature { by: Person, at: Moment }

pub fn signature(tx: Tx) -> Signature { Signature { by: acting(tx), at: tx.now } }

// The member whom a request's `field` names, to be given a component or a service.
pub fn named(tx: Tx, field: Str, name: Str) -> Person {
  if tx.members.by_name(name) is some(member) and member.role >= access.engineer_rank {
    return Person { id: member.id, name: member.name }
  }

  fail error.with_field(error.bad_request("must name a member who has been let in"), field)
}

pub data SignatureView is Json { by: Text, at: Moment }

pub fn Signature.view(self) -> SignatureView { SignatureView { by: @by.name, at: @at } }
