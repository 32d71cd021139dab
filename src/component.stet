// A component is something that services depend on, such as a database or a power feed.
import server/store
import ./percent { Percent }
import ./person { Person, Signature }

// Until its owner confirms one, the figure is the estimate of whoever registered the component.
pub data Component { owner: Person, figure: Percent, confirmed: Signature? = none }

pub data ComponentIndexes { owner: store.Index<Text> }

pub ComponentIndexes is store.Indexes<Text, Component> {
  fn add_keys(edit self, _name: Text, component: Component) { @owner.add(component.owner.id) }
}

pub type Catalog = store.Table<Text, Component, store.InMemory, ComponentIndexes>
