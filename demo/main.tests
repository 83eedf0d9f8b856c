import system { FakeLog, FakeStdout }

test "the demo titles its tabs and its legend" {
  var stdout = FakeStdout.new()
  code = with Console = edit stdout, Log = FakeLog.new() { main() }
  expect code == 0
  expect stdout.out.utf8_lossy() == """
    …/server/…/main.rs    shop/server/src/main.rs
    …/client/…/main.rs    shop/client/src/main.rs
    …/cart.rs             shop/client/src/cart.rs
    docs/index.md         docs/index.md
    shop/…/index.md       shop/docs/index.md

    *.asia.*.ms           prod.asia.checkout.latency.p99.ms
    *.bytes               prod.asia.checkout.traffic.out.bytes
    *.europe.*.p50.ms     prod.europe.checkout.latency.p50.ms
    *.europe.*.p99.ms     prod.europe.checkout.latency.p99.ms
    *.asia.*.ms is prod.asia.checkout.latency.p99.ms

    """
}
