// A component is something that services depend on, such as a database or a power feed.
import error
import server/store
import ./name { Name }
import ./percent { Percent }
import ./person { Person, Signature }

pub type NeedList = List<Name>
  where it.size <= 8 and it.all(need => it.count(other => other == need) == 1),
    "must be up to eight different components"

// A component works only while it's up itself and everything that it needs works, and its figure
// covers only its own failures. Until its owner confirms one, the figure is the estimate of whoever
// registered the component.
pub data Component {
  owner: Person,
  figure: Percent,
  confirmed: Signature? = none,
  added_by: Text? = none,  // The id of the member whose quota it uses. Older rows have none.
  needs: NeedList = [],
  needs_listed: Signature? = none,
}

pub data ComponentIndexes { owner: store.Index<Text>, added_by: store.Index<Text> }

pub ComponentIndexes is store.Indexes<Text, Component> {
  fn add_keys(edit self, _name: Text, component: Component) {
    @owner.add(component.owner.id)
    if component.added_by is some(member_id) { @added_by.add(member_id) }
  }
}

pub type Catalog = store.Table<Text, Component, store.InMemory, ComponentIndexes>

// Refuses a request whose `field` names a component that the catalog doesn't have.
pub fn check_registered(names: [Name], catalog: Catalog, field: Str) {
  unknown = names.first_where(name => not catalog.has(name)) else return
  reason = error.any_text("no component is named {unknown}")
  fail error.with_field(error.bad_request(reason, code: "unknown_component"), field)
}
