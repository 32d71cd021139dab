// A component is something that services depend on, such as a database or a power feed.
import server/store
import ./percent { Percent }
import ./person { Person, Signature }

// Until its owner confirms one, the figure is the estimate of whoever registered the component.
pub data Component {
  owner: Person,
  figure: Percent,
  confirmed: Signature? = none,
  added_by: Text? = none,  // The id of the member whose quota it uses. Older rows have none.
}

pub data ComponentIndexes { owner: store.Index<Text>, added_by: store.Index<Text> }

pub ComponentIndexes is store.Indexes<Text, Component> {
  fn add_keys(edit self, _name: Text, component: Component) {
    @owner.add(component.owner.id)
    if component.added_by is some(member_id) { @added_by.add(member_id) }
  }
}

pub type Catalog = store.Table<Text, Component, store.InMemory, ComponentIndexes>
