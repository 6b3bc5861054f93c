// The ways to find a row other than by its key. The store keeps them up to date.
part of state

pub data HighwayIndexes { reopens: store.Due }

pub HighwayIndexes is store.Indexes<Text, Highway> {
  fn add_keys(edit self, _id: Text, highway: Highway) {
    @reopens.add((highway.closures.up.values() + highway.closures.down.values()).min())
  }
}

pub data RequestIndexes {
  highway: store.Index<Text>,
  landmark: store.Index<Text>,
  patrol: store.Index<Text>,
  is_open: store.Index<Bool>,
}

pub RequestIndexes is store.Indexes<Int, Request> {
  fn add_keys(edit self, _number: Int, saved: Request) {
    // A proof can't see past the loop, so these say which keys are added.
    claim every key: Bool {
      @is_open.has(key) == ((old @is_open).has(key) or key == (saved.status is not :closed(_)))
    }

    claim every id: Text {
      @patrol.has(id) == ((old @patrol).has(id) or saved.holder() == id)
    }

    @highway.add(saved.highway_id)
    for id in Set.of(saved.landmark_ids()) { @landmark.add(id) }
    if saved.holder() is some(patrol_id) { @patrol.add_unique(patrol_id) }
    @is_open.add(saved.status is not :closed(_))
  }
}
