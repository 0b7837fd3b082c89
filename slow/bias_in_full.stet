// The biased sensor's run, for a million steps. The gate leaves this out, so run it by `stet run`.
import ../test/bias { check_bias }
import ../test/watch { steps }

fn main() { check_bias(steps) }
