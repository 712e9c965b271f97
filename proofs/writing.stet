// Each of the program's writes keeps a layout intact, if the model gets the same write.
part of layout

pub proof fn intact_after_set_word(before: Layout, id: Int, position: Int, index: Int, value: u32) {
  spec object = before.model.object(id)
  spec stored = before.after_store(position + 1 + object.links.size + index, value)
  spec after = Layout { ..stored, model: before.model.with_word(id, index, value) }

  require before.is_intact(), before.is_at(id, position), 0 <= index < object.words.size

  claim after.is_intact()

  unfold before.is_intact()
  prove after.has_bounds()
  prove after.has_places()
  prove after.has_owners()
  prove after.has_headers()
  prove after.has_words()
  prove after.has_links()
  prove after.has_roots()
  unfold after.is_intact()
}

pub proof fn intact_after_set_link(before: Layout, id: Int, index: Int, target: Int?, link: u32) {
  spec position = before.place(id).to
  spec stored = before.after_store(position + 1 + index, link)
  spec after = Layout { ..stored, model: before.model.with_link(id, index, target) }

  require before.is_intact(),
    before.is_at(id, position),
    0 <= index < before.model.object(id).links.size
  require before.leads_to(link, target, false)

  claim after.is_intact()

  // The barrier and the scan store a link to the same target.
  claim if target == before.model.object(id).links[index] { stored.is_intact() }

  unfold before.is_intact()
  prove after.has_bounds()
  prove after.has_places()
  prove after.has_owners()
  prove after.has_headers()
  prove after.has_words()
  prove after.has_links()
  prove after.has_roots()
  unfold after.is_intact()
  if target == before.model.object(id).links[index] { prove after.model == before.model }
}

pub proof fn intact_after_set_root(before: Layout, index: Int, target: Int?, link: u32) {
  spec stored = Layout { ..before, roots: replaced(before.roots, index, link) }
  spec after = Layout { ..stored, model: before.model.with_root(index, target) }

  require before.is_intact(), index < before.open_roots, before.leads_to(link, target, false)

  claim after.is_intact()
  claim if before.model.roots.get(index) is some(root) and root == target { stored.is_intact() }

  unfold before.is_intact()
  if before.model.roots.get(index) is some(root) and root == target {
    prove after.model == before.model
  }
}

// A hold writes a root that's open, or else the first of the closed ones, which that opens.
pub proof fn intact_after_hold(before: Layout, index: Int, id: Int, link: u32) {
  spec after = Layout {
    ..before,
    roots: replaced(before.roots, index, link),
    open_roots: max(before.open_roots, index + 1),
    model: before.model.with_root(index, id),
  }

  require before.is_intact(), 0 <= index <= before.open_roots, before.leads_to(link, id, false)

  claim after.is_intact()

  unfold before.is_intact()
}

pub proof fn intact_after_close_roots(before: Layout, first: Int) {
  spec after = Layout { ..before, open_roots: first, model: before.model.without_roots_from(first) }

  require before.is_intact(), first <= before.open_roots

  claim after.is_intact()

  unfold before.is_intact()
  unfold after.is_intact()
}

// Whether `to` is the to-space with this object at the end of its gap.
pub spec fn Layout.is_allocation(self, object: Object, to: [u32]) -> Bool {
  position = @gap_end - object.size()
  to.size == @to.size
    and object.size() <= max_object_size
    and position >= @gap_start
    and (every at in 0..to.size { position <= at < @gap_end or to[at] == @to[at] })
    and word_at(to, position) == object.words.size * 0x1_0000 + object.links.size
    and (every index, target in object.links {
      @leads_to(word_at(to, position + 1 + index), target, false)
    })
    and every index, word in object.words {
      word_at(to, position + 1 + object.links.size + index) == word
    }
}

pub proof fn intact_after_allocation(before: Layout, object: Object, to: [u32]) {
  spec after = before.after_allocation(object, to)

  require before.is_intact(), before.is_allocation(object, to)

  claim after.is_intact() and before.places.size == before.model.objects.size
  claim after.live_at_flip() == before.live_at_flip()
    and after.steps() == before.steps() + object.size()

  unfold before.is_intact()
  prove after.has_bounds()
  prove after.has_places()
  prove after.has_owners()
  prove after.has_headers()
  prove after.has_words()
  prove after.has_links()
  prove after.has_roots()
  unfold after.is_intact()
}
