// The calls that are open on one connection. The connection's task and each call's task meet here.
//
// A panic in one of these methods would end the whole server.
must only panic explicitly

import tasks { Notify }
import ./inquiry { Answer }
import ./wire { CallId, Recover, RejectReason }

const max_open_calls = 64
const max_open_rows = 5_000_000  // in the full readings and pieces of all those calls

pub shared port Calls = Switchboard {
  open,
  next_unstarted,
  ask,
  answer,
  finish,
  finish_all,
  progress,
  take_answers,
  post,
  has_unsent,
  has_output,
  take_output,
  is_empty,
}

// A call holds one piece of output at a time, so a long result can't crowd out other calls, or pile
// up behind a slow workstation.
type Call {
  rows: u32,
  awaited: Map<Size, Size> = Map(),  // the most rows that each awaited reread may have
  answers: Map<Size, Answer> = Map(),
  is_finishing: Bool = false,
  unsent: Text? = none,
  is_over: Bool = false,
}

// How far a call's round has got. A call that's finishing waits for no more answers.
pub data Progress { awaited: Size, is_finishing: Bool, last_answer: u64 }

pub type Switchboard {
  changed: Notify,
  calls: Map<CallId, Call> = Map(),
  unstarted: Deque<Recover> = Deque(),
  last_answer: u64 = 0,  // This changes with each answer, to any of the calls.
}
  // There's no other way for a call to come by an answer.
  claim every method except [answer] {
    every id: CallId {
      every reading: Size {
        @held(id, reading) is none or @held(id, reading) == (old self).held(id, reading)
      }
    }
  }

spec fn Switchboard.held(self, id: CallId, reading: Size) -> Answer? {
  (try @calls.get(id)).answers.get(reading)
}

spec fn Switchboard.room(self, id: CallId, reading: Size) -> Size? {
  (try @calls.get(id)).awaited.get(reading)
}

spec fn changes_only(id: CallId, before: Switchboard, after: Switchboard) -> Bool {
  every other: CallId {
    other == id or identical(after.calls.get(other), before.calls.get(other))
  }
}

// `changed` is woken whenever a task that's waiting on the switchboard may be able to go on.
pub fn Switchboard.new(changed: Notify) -> Switchboard { Switchboard { changed } }

pub fn Switchboard.open(edit self, take request: Recover) -> RejectReason? {
  claim @unstarted.items()
    == (old @unstarted).items() + if result is none { [old request] } else { [] }
  claim changes_only((old request).call, old self, self)

  if @calls.has(request.call) { return :call_in_use }
  if @calls.size >= max_open_calls { return :busy }

  rows = request.readings.sum(reading => reading.bytes.size)
    + request.pieces.sum(piece => piece.rows.bytes.size)
  if rows + @calls.map((_, call) => call.rows).sum(open => Int(open)) > max_open_rows {
    return :busy
  }

  @calls[request.call] = Call { rows: u32(rows) }
  @unstarted.push_back(request)
  @changed.wake_all()
  none
}

pub fn Switchboard.next_unstarted(edit self) -> Recover? {
  claim result == (old @unstarted).items().first()

  @unstarted.pop_front()
}

pub fn Switchboard.ask(edit self, id: CallId, reading: Size, max_rows: Size) {
  if edit @calls.get(id) is some(call) { call.awaited[reading] = max_rows }
}

// Each request takes one answer, so sending a reread again can't give it a second vote.
pub fn Switchboard.answer(
  edit self,
  id: CallId,
  reading: Size,
  take answer: Answer,
) -> RejectReason? {
  claim (result is none)
    == ((old self).room(id, reading) is some(most)
      and (old answer is not :reread(rows) or rows.size <= most))
  claim if result is none {
    @held(id, reading) == old answer and @room(id, reading) is none
  } else {
    identical(@calls, old @calls)
  }

  claim every other: Size {
    other == reading or @held(id, other) == (old self).held(id, other)
  }

  claim changes_only(id, old self, self)

  edit call = @calls.get(id) else return :no_such_call
  max_rows = call.awaited.get(reading) else return :not_asked
  if answer is :reread(rows) and rows.size > max_rows { return :too_long }

  call.awaited.swap_remove(reading)
  call.answers[reading] = answer
  @last_answer = @last_answer +% 1
  @changed.wake_all()
  none
}

pub fn Switchboard.finish(edit self, id: CallId) -> RejectReason? {
  edit call = @calls.get(id) else return :no_such_call
  call.is_finishing = true
  @changed.wake_all()
  none
}

pub fn Switchboard.finish_all(edit self) {
  for _, edit call in @calls { call.is_finishing = true }
  @changed.wake_all()
}

pub fn Switchboard.progress(self, id: CallId) -> Progress {
  last_answer = @last_answer
  call = @calls.get(id) else return Progress { awaited: 0, is_finishing: true, last_answer }
  Progress { awaited: call.awaited.size, is_finishing: call.is_finishing, last_answer }
}

// Ends a round. Its requests can't be answered after this.
pub fn Switchboard.take_answers(edit self, id: CallId) -> Map<Size, Answer> {
  claim every reading: Size {
    result.get(reading) == (old self).held(id, reading)
      and @held(id, reading) is none
      and @room(id, reading) is none
  }

  claim changes_only(id, old self, self)

  edit call = @calls.get(id) else return Map()
  call.awaited = Map()
  replace(edit call.answers, Map())
}

pub fn Switchboard.has_unsent(self, id: CallId) -> Bool { @calls.get(id)?.unsent is not none }

// Hands over a call's next lines, once its earlier ones have been taken.
pub fn Switchboard.post(edit self, id: CallId, take lines: Text, is_last: Bool) {
  edit call = @calls.get(id) else return
  call.unsent = lines
  call.is_over = is_last
  @changed.wake_all()
}

pub fn Switchboard.has_output(self) -> Bool { @calls.any((_, call) => call.unsent is not none) }

// A call closes as its last line is taken, so its number is free when the workstation reads that.
pub fn Switchboard.take_output(edit self) -> List<Text> {
  var output = List<Text>()
  for _, edit call in @calls {
    if call.unsent.take() is some(lines) { output.push(lines) }
  }

  @calls.retain((_, call) => not call.is_over)
  if not output.is_empty() { @changed.wake_all() }
  output
}

pub fn Switchboard.is_empty(self) -> Bool { @calls.is_empty() }
