// A value that cores take turns with, in a fixed order.
import tasks

// `item` is none while a core has it.
pub port type Relay<T: Owned> { turn: Size, item: T?, passed: tasks.Notify }

pub fn new<T: Owned>(take item: T) -> Relay<T> uses tasks {
  Relay { turn: 0, item, passed: tasks.Notify.new() }
}

pub fn Relay.take_for<T: Owned>(edit self, turn: Size) -> T? {
  if turn == @turn { @item.take() } else { none }
}

pub fn Relay.pass_on<T: Owned>(edit self, take item: T) {
  @turn += 1
  @item = item
  @passed.wake_all()
}

pub fn Relay.notify<T: Owned>(self) -> tasks.Notify { @passed }

// Waits for the turns before this one to end, and then calls `use`. If that fails, the later turns
// never come, so the failure has to cancel those who are waiting, as it does in `cores.each`.
pub fn in_turn<T: Owned, R, E>(relay: port Relay<T>, turn: Size, use: fn(edit T) -> R fails E) -> R
    fails E | NoAnswer {
  :ok(taken) = relay.notify().wait_for_item(() => relay.take_for(turn)) else fail NoAnswer {}
  var item = take taken
  result = use(edit item)
  relay.pass_on(item)
  result
}
