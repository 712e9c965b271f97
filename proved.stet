// Laws about whole programs, which show that the claims on each call add up. This file is only here
// for its proofs, and the package's users can't import it.
import ./firsttouch { CopyingHeap, Count, Handle, Limits, Ref }
import ./model { replaced }

// Any call that changes the heap. It names a Ref or a handle by its place among all that the
// program has been given, so it may use one that has expired or been released.
pub type Request =
  | allocate(List<Int>, List<u32>)
  | allocate_blank(Count, Count)
  | root(Int)
  | link(Int, Int)
  | set_root(Int, Int)
  | set_link(Int, Int, Int)
  | set_word(Int, Int, u32)
  | hold(Int)
  | read(Int)
  | repoint(Int, Int)
  | release(Int)
  | release_all

// From a new heap, a program that stays within its limit is never refused for lack of room. And
// whatever it does, no cycle copies more than its live data has been.
pub fn room_never_runs_out(limits: Limits, requests: [Request]) -> ProofOnly<Bool> {
  claim if succeeds { result }

  var heap = CopyingHeap(limits), given = List<Ref?>(), kept = Kept()
  tally = run(edit heap, edit given, edit kept, requests)
  report = heap.report()
  proof_only(
    report.most_copied <= tally.most.live
      and if tally.most.live <= limits.live_limit { tally.refusals == 0 }
  )
}

// Whatever a program has done before, once it's back within its limit, it's refused for no more
// than two cycles' worth of calls in all.
pub fn heap_recovers(limits: Limits, earlier: [Request], later: [Request]) -> ProofOnly<Bool> {
  claim if succeeds { result }

  var heap = CopyingHeap(limits), given = List<Ref?>(), kept = Kept()
  _ = run(edit heap, edit given, edit kept, earlier)

  // Each refusal takes a call's effort off the backlog, which starts within this bound.
  proof firsttouch.backlog_is_bounded(heap)
  tally = run(edit heap, edit given, edit kept, later)
  spec two_cycles = 2 * (limits.declared_roots() + limits.half_size + limits.live_limit)
  proof_only(
    if tally.most.live <= limits.live_limit {
      heap.max_effort() >= 1 and (tally.refusals - 1) * heap.max_effort() <= two_cycles
    }
  )
}

// The report has the steps of the longest call that a program has made, which is within the bound.
pub fn longest_is_reported(limits: Limits, requests: [Request]) -> ProofOnly<Bool> {
  claim if succeeds { result }

  var heap = CopyingHeap(limits), given = List<Ref?>(), kept = Kept()
  tally = run(edit heap, edit given, edit kept, requests)
  report = heap.report()
  spec longest = max(0, tally.most.steps)
  proof_only((report.longest_call?.steps else 0) == longest <= report.step_bound)
}

// Whatever a program has done, within its limit or over it, a handle gives the object that was last
// put in it. One that has been released has none, so its read can't return.
pub fn handle_gives_its_object(limits: Limits, requests: [Request], at: Int) -> ProofOnly<Bool> {
  claim if succeeds { result }

  var heap = CopyingHeap(limits), given = List<Ref?>(), kept = Kept()
  _ = run(edit heap, edit given, edit kept, requests)
  object = heap.read(kept.handles[at])
  proof_only(heap.is_valid(object) and kept.last_put.ids[at] == heap.id_of(object))
}

// A handle is in use from its hold until its release, and the report counts just those.
pub fn handles_last_until_released(limits: Limits, requests: [Request]) -> ProofOnly<Bool> {
  claim if succeeds { result }

  var heap = CopyingHeap(limits), given = List<Ref?>(), kept = Kept()
  _ = run(edit heap, edit given, edit kept, requests)
  report = heap.report()
  spec ids = kept.last_put.ids
  proof_only(
    report.handles_in_use == ids.count(id => id is not none)
      and every at, handle in kept.handles { heap.has_handle(handle) == (ids[at] is not none) },
  )
}

// Two Refs compare equal exactly when they lead to one object, however each was reached.
pub fn is_same_object(heap: CopyingHeap, a: Ref, b: Ref) -> Bool {
  claim if heap.is_valid(a) and heap.is_valid(b) { result == (heap.id_of(a) == heap.id_of(b)) }

  a == b
}

// The allocations that were refused as full.
data Tally { refusals: Size, most: ProofOnly<Peaks> }

// The most words that were live after an allocation, and the most steps that a call took.
spec data Peaks { live: Int = 0, steps: Int = 0 }

// Every handle that the program has been given, and its own record of what it did with each.
data Kept { handles: List<Handle>, last_put: ProofOnly<Objects> }

// An id is none once its handle has been released.
spec data Objects { ids: List<Int?> }

fn Kept.new() -> Kept {
  Kept { handles: [], last_put: proof_only(Objects { ids: [] }) }
}

spec fn Objects.with_id(self, at: Int, id: Int?) -> Objects {
  Objects { ids: replaced(@ids, at, id) }
}

// The heap agrees with the program's record, and has never given the same handle twice.
spec fn Kept.is_true_of(self, heap: CopyingHeap) -> Bool {
  @handles.size == @last_put.ids.size
    and heap.has_true_handles()
    and heap.handles_in_use() == @last_put.ids.count(id => id is not none)
    and every at, handle in @handles {
      heap.has_handed_out(handle)
        and heap.held_by(handle) == @last_put.ids[at]
        and every earlier in 0..at { not identical(@handles[earlier], handle) }
    }
}

// The claims on the calls ask for this much, and this shows that they always get it.
spec fn is_ready_for_call(heap: CopyingHeap, given: [Ref?], kept: Kept) -> Bool {
  heap.keeps_pace()
    and heap.is_intact()
    and kept.is_true_of(heap)
    and every link in given { heap.is_own(link) }
}

// What some calls have done to the heap.
spec fn Tally.explains(self, before: CopyingHeap, after: CopyingHeap) -> Bool {
  after.limits() == before.limits()
    and after.max_effort() == before.max_effort()
    and @most.live >= 0
    and longest_steps(after) == max(longest_steps(before), @most.steps)
    and after.most_to_copy() <= max(before.most_to_copy(), @most.live)
    and if @most.live <= before.limits().live_limit {
      after.backlog() + @refusals * before.max_effort() <= before.backlog()
        and if before.backlog() <= 0 { @refusals == 0 }
    }
}

spec fn longest_steps(heap: CopyingHeap) -> Int { heap.longest()?.steps else 0 }

fn run(
  edit heap: CopyingHeap,
  edit given: List<Ref?>,
  edit kept: Kept,
  requests: [Request],
) -> Tally {
  proved require is_ready_for_call(heap, given, kept)
  claim is_ready_for_call(heap, given, kept) and result.explains(old heap, heap)

  var tally = Tally { refusals: 0, most: proof_only(Peaks {}) }
  for request in requests {
    // Each call leaves the heap, and all the Refs so far, as the next one needs them.
    invariant is_ready_for_call(heap, given, kept) and tally.explains(old heap, heap)

    call = make_call(edit heap, edit given, edit kept, request)
    spec most = Peaks {
      live: max(tally.most.live, call.most.live),
      steps: max(tally.most.steps, call.most.steps),
    }

    tally = Tally { refusals: tally.refusals + call.refusals, most: proof_only(most) }
  }

  tally
}

fn make_call(
  edit heap: CopyingHeap,
  edit given: List<Ref?>,
  edit kept: Kept,
  request: Request,
) -> Tally {
  proved require is_ready_for_call(heap, given, kept)
  claim is_ready_for_call(heap, given, kept) and result.explains(old heap, heap)

  var answer: Ref? = none, is_full = false
  match request {
    :allocate(links, words) => answer = heap.allocate(
      links.map(at => given[at]),
      words,
    ) catch refusal {
      is_full = refusal is :full
      none
    }
    :allocate_blank(links, words) => answer = heap.allocate_blank(links, words) catch refusal {
      is_full = refusal is :full
      none
    }
    :root(index) => answer = heap.root(index)
    :link(at, index) => answer = heap.link(ref_at(given, at), index)
    :set_root(index, target) => heap.set_root(index, given[target])
    :set_link(at, index, target) => heap.set_link(ref_at(given, at), index, given[target])
    :set_word(at, index, value) => heap.set_word(ref_at(given, at), index, value)
    :hold(at) => {
      object = ref_at(given, at)
      spec ids = kept.last_put.ids + [some(heap.id_of(object))]
      _ = {
        kept.handles.push(heap.hold(object))
        kept.last_put = proof_only(Objects { ids })
      } catch _ {}
    }
    :read(at) => answer = heap.read(kept.handles[at])
    :repoint(at, target) => {
      object = ref_at(given, target)
      kept.last_put = proof_only(kept.last_put.with_id(at, heap.id_of(object)))
      heap.repoint(kept.handles[at], object)
    }
    :release(at) => {
      kept.last_put = proof_only(kept.last_put.with_id(at, none))
      heap.release(kept.handles[at])
    }
    :release_all => {
      kept.last_put = proof_only(Objects { ids: kept.last_put.ids.map(_ => none) })
      _ = heap.release_all()
    }
  }

  given.push(answer)
  spec steps = heap.steps_since(old heap)
  spec most = if request is :allocate(_, _) | :allocate_blank(_, _) {
    Peaks { live: max(0, heap.live_size(answer)), steps }
  } else {
    // A read that copies an object also writes its link.
    Peaks { steps: if steps > 0 { steps + 1 } else { 0 } }
  }

  Tally { refusals: Int(is_full), most: proof_only(most) }
}

fn ref_at(given: [Ref?], at: Int) -> Ref {
  given[at] else panic("a request names a missing object")
}
