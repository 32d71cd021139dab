// The table of services, and the ways to look them up.
part of service

// `accepted_on` and `in_probation_on` find the services with that status that depend on a
// component.
pub data ServiceIndexes {
  stage: store.Index<Text>,
  accepted_on: store.Index<Text>,
  in_probation_on: store.Index<Text>,
  added_by: store.Index<Text>,
}

pub ServiceIndexes is store.Indexes<Text, Service> {
  fn add_keys(edit self, _name: Text, service: Service) {
    claim every name: Text {
      @accepted_on.has(name) == ((old @accepted_on).has(name) or service.is_accepted_on(name))
    }

    claim every name: Text {
      @in_probation_on.has(name)
        == ((old @in_probation_on).has(name) or service.is_in_probation_on(name))
    }

    claim every id: Text {
      @added_by.has(id) == ((old @added_by).has(id) or service.added_by == id)
    }

    if service.added_by is some(member_id) { @added_by.add(member_id) }
    @stage.add(service.status.stage().name)
    components = service.design().names
    match service.status {
      :accepted(_) => for component in components { @accepted_on.add(component) }
      :probation(_) => for component in components { @in_probation_on.add(component) }
      :in_review | :handed_back(_) | :reopened(_) => {}
    }
  }
}

pub type Services = store.Table<Text, Service, store.InMemory, ServiceIndexes>

pub spec fn Service.is_accepted_on(self, component: Text) -> Bool {
  @status is :accepted(_) and any name in @design().names { name == component }
}

pub spec fn Service.is_in_probation_on(self, component: Text) -> Bool {
  @status is :probation(_) and any name in @design().names { name == component }
}
