// What the test programs share. A check that fails panics, which fails the script.
import unix { Process }

pub fn check(is_right: Bool, what: Str) {
  if not is_right { panic("wrong: {what}") }
}

pub fn check_time(what: Str, limit: Duration, work: fn()) {
  start = cpu_time()
  work()
  taken = cpu_time() - start
  Console.print("{what} took {taken}")
  if taken >= limit { panic("{what} should take under {limit}") }
}

// Scripts run side by side, so this leaves out the time spent waiting for a core.
fn cpu_time() -> Duration {
  :ok(user, system, _) = Process.resource_usage() else panic("the system reports CPU time")
  Duration.from_ms((user + system) / 1000)
}
