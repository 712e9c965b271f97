// The heap as its program sees it, which is what the claims compare the real one with. Its objects
// never move and are never freed. None of this is compiled.

// An object's id is its index in `objects`, and a link is an id or none.
pub spec data Object { links: List<Int?>, words: List<u32> }

// A handle is one of the roots, which is none while it isn't in use.
pub spec data Model { roots: List<Int?>, objects: List<Object> }

pub spec fn Object.blank(link_count: Int, word_count: Int) -> Object {
  Object {
    links: range_list(0, link_count).map(_ => none),
    words: range_list(0, word_count).map(_ => u32(0)),
  }
}

pub spec fn Object.size(self) -> Int { 1 + @links.size + @words.size }

pub spec fn Model.empty(all_roots: Int) -> Model {
  Model { roots: range_list(0, all_roots).map(_ => none), objects: [] }
}

pub spec fn Model.has(self, id: Int) -> Bool { 0 <= id < @objects.size }

pub spec fn Model.object(self, id: Int) -> Object {
  if @has(id) { @objects[id] } else { Object { links: [], words: [] } }
}

// What each of the program's writes does. One that's out of range does nothing, since the real
// call panics.

pub spec fn Model.with_object(self, object: Object) -> Model {
  Model { ..self, objects: @objects + [object] }
}

pub spec fn Model.with_root(self, index: Int, target: Int?) -> Model {
  Model { ..self, roots: replaced(@roots, index, target) }
}

pub spec fn Model.without_roots_from(self, first: Int) -> Model {
  roots = range_list(0, @roots.size).map(index => if index < first { @roots[index] } else { none })
  Model { ..self, roots }
}

pub spec fn Model.with_link(self, id: Int, index: Int, target: Int?) -> Model {
  object = Object { ..@object(id), links: replaced(@object(id).links, index, target) }
  Model { ..self, objects: replaced(@objects, id, object) }
}

pub spec fn Model.with_word(self, id: Int, index: Int, value: u32) -> Model {
  object = Object { ..@object(id), words: replaced(@object(id).words, index, value) }
  Model { ..self, objects: replaced(@objects, id, object) }
}

pub spec fn replaced<T: Exact>(items: [T], index: Int, item: T) -> [T] {
  if 0 <= index < items.size { items.with_item_at(index, item) } else { items }
}

// The words that can be reached from the roots, or from the object that's just been allocated.
pub spec fn Model.live_size(self, newest: Int?) -> Int {
  range_list(0, @objects.size).sum(id => if @is_live(newest, id) { @object(id).size() } else { 0 })
}

pub spec fn Model.is_live(self, newest: Int?, id: Int) -> Bool {
  opaque
  any distance: Distance { distance.links >= 0 and @reaches(newest, id, distance.links) }
}

// A number of links that's of any size, which a plain Int in an `any` wouldn't be.
spec data Distance { links: Int }

// Whether an object can be reached by following up to `distance` links.
spec fn Model.reaches(self, newest: Int?, id: Int, distance: Int) -> Bool {
  decreases distance

  if newest == id or @roots.has(id) { return true }
  distance > 0 and any holder in 0..@objects.size {
    @objects[holder].links.has(id) and @reaches(newest, holder, distance - 1)
  }
}

// These three say that the live objects are the fewest that include the roots and the newest, and
// all that they link to.

pub proof fn start_is_live(model: Model, newest: Int?, id: Int) {
  require newest == id or model.roots.has(id)
  claim model.is_live(newest, id)
}

pub proof fn link_is_live(model: Model, newest: Int?, holder: Int, id: Int) {
  require model.has(holder), model.is_live(newest, holder), model.objects[holder].links.has(id)
  claim model.is_live(newest, id)

  unfold model.is_live(newest, holder)
  unfold model.is_live(newest, id)
  prove every distance: Distance {
    if distance.links >= 0 and model.reaches(newest, holder, distance.links) {
      model.is_live(newest, id)
    }
  } by {
    further = Distance { links: distance.links + 1 }
    prove model.reaches(newest, id, further.links)
  }
}

pub proof fn nothing_else_is_live(model: Model, newest: Int?, kept: [Int], id: Int) {
  require model.is_closed(newest, kept), model.is_live(newest, id)
  claim kept.has(id)

  prove every distance: Distance {
    if model.reaches(newest, id, distance.links) { kept.has(id) }
  } by {
    reached_is_kept(model, newest, kept, id, distance.links)
  }
}

pub spec fn Model.is_closed(self, newest: Int?, kept: [Int]) -> Bool {
  (if newest is some(id) { kept.has(id) })
    and (every root in @roots {
      if root is some(id) { kept.has(id) }
    })
    and every holder in kept {
      every link in @object(holder).links {
        if link is some(id) { kept.has(id) }
      }
    }
}

proof fn reached_is_kept(model: Model, newest: Int?, kept: [Int], id: Int, distance: Int) {
  require model.is_closed(newest, kept)
  decreases distance
  claim if model.reaches(newest, id, distance) { kept.has(id) }

  if distance > 0 {
    prove every holder in 0..model.objects.size {
      if model.reaches(newest, holder, distance - 1) { kept.has(holder) }
    } by {
      reached_is_kept(model, newest, kept, holder, distance - 1)
    }
  }
}
