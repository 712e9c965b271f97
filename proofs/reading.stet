// What an intact layout says of one object, one link or one root.
part of layout

pub proof fn read_header(layout: Layout, id: Int, position: Int) {
  spec place = layout.place(id)
  spec object = layout.model.object(id)

  require layout.is_intact(), layout.is_at(id, position)

  claim layout.id_in_to(position) == id and layout.model.has(id) and place.size() <= max_object_size
  claim position + place.size() <= layout.to.size and word_at(layout.to, position) == place.header()
  claim position + place.size() <= layout.gap_start or position >= layout.gap_end
  claim place.link_count == object.links.size == header.link_count(word_at(layout.to, position))
  claim place.word_count == object.words.size == header.word_count(word_at(layout.to, position))
}

pub proof fn read_link(layout: Layout, id: Int, position: Int, index: Int) {
  spec links = layout.model.object(id).links

  require layout.is_intact(), layout.is_at(id, position), 0 <= index < links.size

  claim layout.leads_to(word_at(layout.to, position + 1 + index), links[index], true)
}

pub proof fn read_root(layout: Layout, index: Int) {
  require layout.is_intact(), 0 <= index < layout.open_roots <= layout.roots.size
  claim layout.roots.size == layout.model.roots.size
  claim layout.leads_to(layout.roots[index], layout.model.roots[index], true)
}

// The barrier's tests tell the three kinds of link apart.
pub proof fn read_target(layout: Layout, link: Int, target: Int?) {
  require layout.is_intact(), layout.leads_to(link, target, true)
  claim (link == null) == (target is none)
  claim if 0 <= link - layout.to_half < layout.to.size {
    target == layout.id_in_to(link - layout.to_half) and layout.has_object_at(link - layout.to_half)
  } else if 0 <= link - layout.from_half() < layout.to.size {
    target == layout.id_in_from(link - layout.from_half())
      and layout.has_old(link - layout.from_half())
  } else {
    target is none
  }

  unfold layout.is_intact()
}
