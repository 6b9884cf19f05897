// The pipes that have gone over a limit, in the order that they were seen to.
import tasks
import ./traffic { Overrun }

pub type OverrunLog { all: List<Overrun>, changed: tasks.Notify }

pub shared port Overruns = OverrunLog { add, first_of, is_empty, changes }

pub fn OverrunLog.new() -> OverrunLog { OverrunLog { all: [], changed: tasks.Notify.new() } }

pub fn OverrunLog.add(edit self, take overrun: Overrun) {
  @all.push(overrun)
  @changed.wake_all()
}

pub fn OverrunLog.is_empty(self) -> Bool { @all.is_empty() }

pub fn OverrunLog.first_of(self, stage: Int) -> Overrun? {
  @all.first_where(overrun => overrun.pipe == :main(stage) or overrun.pipe == :reject(stage))
}

pub fn OverrunLog.changes(self) -> tasks.Notify { @changed }

// Waits until a pipe has gone over a limit, or the task is canceled.
pub fn wait_for_first() {
  _ = Overruns.changes().wait_until(forever, () => not Overruns.is_empty())
}
