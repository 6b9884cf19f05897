// The processes that stages leave behind when they exit, which become this program's children.
part of processes

// `spared` are those that it had already, such as the tee in `claimwatch … > >(tee log)`.
pub type Leftovers { spared: List<Int> }

pub fn Leftovers.adopt() -> Leftovers {
  if Exec.adopt_orphans() is :failed(reason) { fail reason }
  match Exec.adopted() {
    :ok(spared) => Leftovers { spared }
    :failed(reason) => fail reason
  }
}

// One that ends may leave others in turn, so this keeps looking. It gives up on any that outlasts
// SIGKILL by a second, as one under sudo can.
pub fn Leftovers.stop(self) {
  kill_at = Clock.monotonic() + grace
  var warned = Set<Int>()
  tasks.uncanceled(
    grace + 1s,
    () => loop {
      :ok(children) = Exec.adopted() else return
      running = children.filter(pid => not @spared.has(pid))
      for pid in running {
        if Clock.monotonic() >= kill_at {
          _ = Exec.signal_adopted(pid, :kill)
        } else if warned.add(pid) {
          _ = Exec.signal_adopted(pid, :term)
        }
      }

      if running.is_empty() or tasks.sleep(20ms) is not :woke { return }
    },
  )
}
