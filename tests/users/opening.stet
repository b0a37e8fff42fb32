// A user's program that only opens saved bytes. test/releasing.sh releases it.

import forgiving { Fingerprint }

fn main() {
  for bytes in Env.args() { _ = Fingerprint.decode(bytes) }
}
