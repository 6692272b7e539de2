// How the scripts check answers, time and memory. They count the processor's time and not the
// clock's, since scripts run side by side.
import unix { Process }

data WrongAnswer { call: Text }
data TooSlow { call: Text, took: Text, limit: Text }
data TooMuchMemory { peak_bytes: Int, limit: Int }

pub fn check(call: Str, is_right: Bool) {
  if not is_right { fail WrongAnswer { call } }
}

pub fn time_of<E>(work: fn() fails E) -> Duration {
  start = time_used()
  work()
  time_used() - start
}

pub fn check_time<E>(call: Str, limit: Duration, work: fn() fails E) {
  check_limit(call, time_of(work), limit)
}

pub fn check_limit(call: Str, took: Duration, limit: Duration) {
  if took > limit { fail TooSlow { call, took: "{took}", limit: "{limit}" } }
}

pub fn check_peak_memory(limit: Int) {
  :ok(_, _, peak_bytes) = Process.resource_usage() else panic("a process can read its own usage")
  if peak_bytes >= limit { fail TooMuchMemory { peak_bytes, limit } }
}

pub fn time_used() -> Duration {
  :ok(user, system, _) = Process.resource_usage() else panic("a process can read its own usage")
  1us * (user + system)
}
