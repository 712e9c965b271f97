// Laws about whole programs, which show that the claims on each call add up. This file is only here
// for its proofs, and the package's users can't import it.
import ./firsttouch { CopyingHeap, Limits, Ref }

// Any call that changes the heap. It names a Ref by its place among all that the program has been
// given, so it may use one that has expired.
pub type Request =
  | allocate(List<Int>, List<u32>)
  | allocate_blank(Size, Size)
  | root(Int)
  | link(Int, Int)
  | set_root(Int, Int)
  | set_link(Int, Int, Int)
  | set_word(Int, Int, u32)

// From a new heap, a program that stays within its limit is never refused for lack of room. And
// whatever it does, no cycle copies more than its live data has been.
pub fn room_never_runs_out(limits: Limits, requests: [Request]) -> ProofOnly<Bool> {
  claim if succeeds { result }

  var heap = CopyingHeap(limits), given = List<Ref?>()
  tally = run(edit heap, edit given, requests)
  proof firsttouch.backlog_is_bounded(heap)
  report = heap.report()
  proof_only(
    report.most_copied <= tally.most_live.words
      and if tally.most_live.words <= limits.live_limit { tally.refusals == 0 }
  )
}

// Whatever a program has done before, once it's back within its limit, it's refused for no more
// than two cycles' worth of calls in all.
pub fn heap_recovers(limits: Limits, earlier: [Request], later: [Request]) -> ProofOnly<Bool> {
  claim if succeeds { result }

  var heap = CopyingHeap(limits), given = List<Ref?>()
  _ = run(edit heap, edit given, earlier)
  proof firsttouch.backlog_is_bounded(heap)
  tally = run(edit heap, edit given, later)
  proof firsttouch.backlog_is_bounded(heap)
  spec two_cycles = 2 * (limits.root_count + limits.half_size + limits.live_limit)
  proof_only(
    if tally.most_live.words <= limits.live_limit {
      (tally.refusals - 1) * heap.max_effort() <= two_cycles
    }
  )
}

// Two Refs compare equal exactly when they lead to one object, however each was reached.
pub fn is_same_object(heap: CopyingHeap, a: Ref, b: Ref) -> Bool {
  claim if heap.is_valid(a) and heap.is_valid(b) { result == (heap.id_of(a) == heap.id_of(b)) }

  a == b
}

spec data Amount { words: Int }

// The allocations that were refused as full, and the most that was live after any allocation.
data Tally { refusals: Size, most_live: ProofOnly<Amount> }

// The claims on the calls ask for this much, and this shows that they always get it.
spec fn is_in_order(heap: CopyingHeap, given: [Ref?]) -> Bool {
  heap.is_sound() and heap.is_intact() and every link in given { heap.is_own(link) }
}

// What some calls have done to the heap.
spec fn Tally.explains(self, before: CopyingHeap, after: CopyingHeap) -> Bool {
  after.limits() == before.limits()
    and after.max_effort() == before.max_effort()
    and @most_live.words >= 0
    and after.most_to_copy() <= max(before.most_to_copy(), @most_live.words)
    and if @most_live.words <= before.limits().live_limit {
      after.backlog() + @refusals * before.max_effort() <= before.backlog()
        and if before.backlog() <= 0 { @refusals == 0 }
    }
}

fn run(edit heap: CopyingHeap, edit given: List<Ref?>, requests: [Request]) -> Tally {
  proved require is_in_order(heap, given)
  claim is_in_order(heap, given) and result.explains(old heap, heap)

  var tally = tally_of(0, proof_only(Amount { words: 0 }))
  for request in requests {
    invariant is_in_order(heap, given) and tally.explains(old heap, heap)

    next = make_call(edit heap, edit given, request)
    tally = Tally {
      refusals: tally.refusals + next.refusals,
      most_live: proof_only(Amount { words: max(tally.most_live.words, next.most_live.words) }),
    }
  }

  tally
}

fn make_call(edit heap: CopyingHeap, edit given: List<Ref?>, request: Request) -> Tally {
  proved require is_in_order(heap, given)
  claim is_in_order(heap, given) and result.explains(old heap, heap)

  match request {
    :allocate(links, words) => {
      object = heap.allocate(links.map(at => given[at]), words) catch refusal {
        return refused(heap, refusal)
      }

      given.push(object)
      return tally_of(0, proof_only(Amount { words: max(0, heap.live_size(object)) }))
    }
    :allocate_blank(link_count, word_count) => {
      object = heap.allocate_blank(link_count, word_count) catch refusal {
        return refused(heap, refusal)
      }

      given.push(object)
      return tally_of(0, proof_only(Amount { words: max(0, heap.live_size(object)) }))
    }
    :root(index) => given.push(heap.root(index))
    :link(at, index) => if given[at] is some(object) { given.push(heap.link(object, index)) }
    :set_root(index, target) => heap.set_root(index, given[target])
    :set_link(at, index, target) => if given[at] is some(object) {
      heap.set_link(object, index, given[target])
    }
    :set_word(at, index, value) => if given[at] is some(object) {
      heap.set_word(object, index, value)
    }
  }

  tally_of(0, proof_only(Amount { words: 0 }))
}

fn tally_of(refusals: Size, take most_live: ProofOnly<Amount>) -> Tally {
  Tally { refusals, most_live }
}

fn refused(heap: CopyingHeap, refusal: firsttouch.Refusal) -> Tally {
  tally_of(Int(refusal is :full), proof_only(Amount { words: max(0, heap.live_size(none)) }))
}
