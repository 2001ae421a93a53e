// Commands that run on one reel at the same time.
import server/scenarios { check_concurrent }
import ./helpers { Writer, with_repaired_reel }

test "two commands at once act as if one ran after the other" with scenarios {
  set_time_limit(120s)
  first = each(Writer.all).command
  second = each(each(Writer.all).command, "list")
  with_repaired_reel(() => check_concurrent("reel {first}", "reel {second}"))
}

test "recovery doesn't roll back a change that's still being made" with scenarios {
  set_time_limit(120s)
  with_repaired_reel(() => check_concurrent("reel {each(Writer.all).command}", "reel recover"))
}
