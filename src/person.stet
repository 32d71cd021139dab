// Who did something, as it's kept in the records.
import server/saved_state { Tx }

// Members are never renamed or removed, so a record can keep the name beside the id.
pub data Person { id: Text, name: Text }

// The member for whom a change is being made.
pub fn acting(tx: Tx) -> Person {
  member = tx.members.get(tx.user_id) else panic("only members make changes")
  Person { id: tx.user_id, name: member.name }
}
