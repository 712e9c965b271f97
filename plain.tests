// The plain version of the heap, for tests. Its objects never move and are never freed.

pub type Id = Int
pub data Object { links: List<Id?>, words: List<u32> }

// `handles` has the object of each handle that's in use.
pub data PlainHeap { roots: List<Id?>, handles: List<Id> = [], objects: List<Object> = [] }

pub fn Object.size(self) -> Int { 1 + @links.size + @words.size }

pub fn PlainHeap.allocate(edit self, take object: Object) -> Id {
  @objects.push(object)
  @objects.size - 1
}

// The words that can be reached from the roots, the handles or some other links.
pub fn PlainHeap.live_size(self, other_links: [Id?]) -> Int {
  var seen = Set<Id>(), pending = @roots + other_links, size = 0
  for id in @handles { pending.push(id) }
  while pending.pop() is some(link) {
    id = link else continue
    if seen.has(id) { continue }
    seen.add(id)
    size += @objects[id].size()
    pending.extend(@objects[id].links)
  }

  size
}
