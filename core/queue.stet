// Lets a large run's events and frees wait a little, while their rows are fetched from memory.
//
// An event needs its address's bucket, then its object's row, and then perhaps a pair's. In a large
// run each of those is a cache miss, which takes longer than several events do. So a call goes
// through stages, each of which asks for what the next one will read. Calls always run in order.
//
// The claims show that waiting doesn't change which object an address means. They don't say that a
// waiting call's violations belong to the run in which it was made.

import ./engine { Engine }
import ./memory { Memory }
import ./monitors { EventNumber }
import ./objects { Label, Objects, met }
import ./rows { Id, no_row }

// How many calls are made while one waits between two stages.
const gap = 12
const capacity = 64

// With fewer objects than this, the rows are in the cache already.
const many_objects = 8_192

pub type Action = one_object | two_objects | free

// `route` is only for an event, and `other` for one about two objects. A free's `number` is that of
// the latest event.
pub data Request {
  action: Action,
  route: u32 = 0,
  number: EventNumber = 1,
  address: u64,
  other: u64 = 0,
}

pub type Queue {
  requests: [Request; capacity],
  // The rows that each request's addresses probably mean.
  guesses: [[Id; 2]; capacity] = [[no_row; 2]; capacity],
  // How many requests have ever been added, and how many of them have run.
  added: Size = 0,
  done: Size = 0,
  waiting: ProofOnly<List<Request>> = proof_only([]),
}
  claim @waiting.size == @added - @done and @waiting.size <= capacity
  claim every at, request in @waiting { @requests[(@done + at) % capacity] == request }

// What lives at an address after a request, given what did before.
pub spec fn Request.leaves(self, known: Label?, address: u64) -> Label? {
  if address != @address and (@action is not :two_objects or address != @other) { return known }
  if @action is :free { none } else { met(known, address, @number) }
}

// The same, after all the requests that are waiting.
pub spec fn Queue.leaves<M: Memory>(self, objects: Objects<M>, address: u64) -> Label? {
  left_by(@waiting, objects.object_at(address), address)
}

spec fn left_by(requests: [Request], known: Label?, address: u64) -> Label? {
  last = requests.last() else return known
  last.leaves(left_by(requests[..requests.size - 1], known, address), address)
}

proof fn first_can_run(requests: [Request], known: Label?, address: u64) {
  require requests.size > 0
  claim left_by(requests, known, address)
    == left_by(requests[1..], requests[0].leaves(known, address), address)

  if requests.size > 1 { first_can_run(requests[..requests.size - 1], known, address) }
}

// This holds between calls, so that a request never takes the place of one that hasn't run.
pub spec fn Queue.has_room(self) -> Bool { @added - @done <= 3 * gap }

pub fn Queue.new() -> Queue {
  Queue { requests: [Request { action: :free, address: 0 }; capacity] }
}

pub fn Queue.is_empty(self) -> Bool { @done == @added }

pub inline fn Queue.submit<M: Memory>(edit self, edit engine: Engine<M>, request: Request) {
  proved require @has_room()
  claim @has_room()
  claim every address: u64 {
    @leaves(engine.store.objects, address)
      == request.leaves((old self).leaves(old engine.store.objects, address), address)
  }

  if @is_empty() and engine.store.objects.rows.count < many_objects {
    run(edit engine, request, guesses_for(engine.store.objects, request))
    return
  }

  @requests[@added % capacity] = request
  engine.store.objects.prefetch_bucket(request.address)
  if request.action is :two_objects { engine.store.objects.prefetch_bucket(request.other) }
  @added += 1
  @waiting = proof_only(@waiting + [request])
  @step(edit engine, @added - 1)
}

// Runs every request that's waiting.
pub fn Queue.drain<M: Memory>(edit self, edit engine: Engine<M>) {
  claim @is_empty()
  claim every address: u64 {
    @leaves(engine.store.objects, address) == (old self).leaves(old engine.store.objects, address)
  }

  for at in max(@done, @added - gap)..@added { @fetch_objects(engine, at) }
  for at in max(@done, @added - 2 * gap)..@added { @fetch_pairs(engine, at) }
  for _ in @done..@added { @run_next(edit engine) }
}

// Returns the object that will be living at this address once the waiting requests have run.
pub fn Queue.object_at<M: Memory>(self, objects: Objects<M>, address: u64) -> Label? {
  claim result == @leaves(objects, address)

  var object = objects.get(objects.find(address))
  for at in @done..@added {
    invariant object == left_by(@waiting[..at - @done], objects.object_at(address), address)

    request = @requests[at % capacity]
    if request.address == address or request.action is :two_objects and request.other == address {
      newcomer = Label { address, first_event: request.number }
      object = if request.action is :free { none } else { object else newcomer }
    }
  }

  object
}

fn Queue.step<M: Memory>(edit self, edit engine: Engine<M>, newest: Size) {
  proved require newest == @added - 1 and newest - @done <= 3 * gap
  claim @has_room()
  claim every address: u64 {
    @leaves(engine.store.objects, address) == (old self).leaves(old engine.store.objects, address)
  }

  if newest - gap >= @done { @fetch_objects(engine, newest - gap) }
  if newest - 2 * gap >= @done { @fetch_pairs(engine, newest - 2 * gap) }
  if newest - 3 * gap >= @done { @run_next(edit engine) }
}

inline fn Queue.fetch_objects<M: Memory>(edit self, engine: Engine<M>, at: Size) {
  guesses = guesses_for(engine.store.objects, @requests[at % capacity])
  @guesses[at % capacity] = guesses
  for id in guesses { engine.store.objects.rows.prefetch(id) }
}

inline fn Queue.fetch_pairs<M: Memory>(self, engine: Engine<M>, at: Size) {
  request = @requests[at % capacity]
  match request.action {
    :one_object => {}
    :two_objects => engine.prefetch_pair(request.route, @guesses[at % capacity])
    :free => engine.prefetch_pairs_of(@guesses[at % capacity][0])
  }
}

inline fn Queue.run_next<M: Memory>(edit self, edit engine: Engine<M>) {
  proved require not @is_empty()
  claim @done == old @done + 1 and @added == old @added
  claim every address: u64 {
    @leaves(engine.store.objects, address) == (old self).leaves(old engine.store.objects, address)
  }

  run(edit engine, @requests[@done % capacity], @guesses[@done % capacity])
  @done += 1
  @waiting = proof_only(@waiting[1..])
  prove every address: u64 {
    @leaves(engine.store.objects, address) == (old self).leaves(old engine.store.objects, address)
  } by {
    first_can_run(old @waiting, (old engine).store.objects.object_at(address), address)
  }
}

inline fn guesses_for<M: Memory>(objects: Objects<M>, request: Request) -> [Id; 2] {
  second = if request.action is :two_objects { objects.guess(request.other) } else { no_row }
  [objects.guess(request.address), second]
}

inline fn run<M: Memory>(edit engine: Engine<M>, request: Request, guesses: [Id; 2]) {
  claim every address: u64 {
    engine.store.objects.object_at(address)
      == request.leaves((old engine).store.objects.object_at(address), address)
  }

  match request.action {
    :one_object => engine.observe_one(request.route, request.number, request.address, guesses[0])
    :two_objects =>
      engine.observe_two(request.route, request.number, [request.address, request.other], guesses)
    :free => engine.free(request.number, request.address, guesses[0])
  }
}
