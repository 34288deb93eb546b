// Lets workers wait in line for tasks, with a line for each kind. Tasks live in the engine, so this
// only keeps a recent count of them, to know when to let a worker go and ask.
import error
import server/listener
import server/waiters
import ./engine
import ./hatchery { Answer }
import ./minutes
import ./refusal { Refusal }
import ./schedule { Kind }

pub shared port Dispatch = Lines { begin_count, finish_count, answer_waiter }

pub type Lines {
  waiting: waiters.Waiters = waiters.Waiters.new(),
  on_offer: Map<Kind, Size> = Map(),
  // Counts are numbered as they begin, so that a slow one can't replace a later one.
  last_begun: Int = 0,
  last_finished: Int = 0,
}

pub fn new() -> Lines { Lines {} }

fn Lines.begin_count(edit self) -> Int {
  @last_begun += 1
  @last_begun
}

fn Lines.finish_count(edit self, number: Int, on_offer: Map<Kind, Size>) {
  if number < @last_finished { return }
  @last_finished = number
  @on_offer = on_offer
  for kind, count in on_offer { @waiting.wake(kind.name, count) }
}

fn Lines.answer_waiter(edit self, query: waiters.Query) -> waiters.Reply {
  @waiting.answer(query, key => @on_offer.get(kind_of(key)) else 0)
}

fn kind_of(key: [u8]) -> Kind {
  Kind.from_name(key.utf8_lossy()) else panic("each line is named after a kind")
}

// Counts the tasks that are on offer, and wakes as many workers. Returns the counts.
pub fn recount() -> Map<Kind, Size> {
  number = Dispatch.begin_count()
  on_offer = engine.count_tasks(minutes.now())
  Dispatch.finish_count(number, on_offer)
  on_offer
}

// Waits for this worker's turn at a task of one of those kinds, and takes it. Returns none if the
// time runs out, and the engine then has no such task on offer.
pub fn next_task(
  edit connection: listener.Connection,
  kinds: [Kind],
  patience: Duration,
) -> Answer? {
  var time_left = patience
  loop {
    on_offer = recount()
    if time_left == 0s and kinds.all(kind => on_offer.get(kind) == 0) { return none }
    taken = waiters.wait_in_queue(
      edit connection,
      kinds.map(kind => kind.name.bytes),
      time_left,
      waiters.WaitOptions { max_keys: Kind.all.size },
      query => Dispatch.answer_waiter(query),
      key => try_to_take(kind_of(key)),
    )

    match taken {
      some(:answered(answer)) => return answer
      some(:failed(failure)) => fail failure
      // The wait went by a count that may be out of date, as when another worker got in first.
      none => time_left = 0s
    }
  }
}

// A wait can't pass on a failure, so it comes out as a value.
type Taken = answered(Answer) | failed(error.Error)

fn try_to_take(kind: Kind) -> Taken? {
  answer = engine.execute(:take_task(kind), minutes.now()) catch e {
    match e {
      Refusal(_) => return none  // The count was out of date.
      error.Error(failure) => return :failed(failure)
    }
  }

  // Saving can take any length of time, and a task is only known to be right until it runs out.
  if answer is :assigned(_, until) and minutes.now() >= until {
    return :failed(error.unavailable("a task ran out while it was being saved"))
  }

  :answered(answer)
}
