import system { FakeLog, FakeStdout }

test "log moves up beside timeout, and cache stays after the block that sets it" {
  var stdout = FakeStdout.new()
  code = with Console = edit stdout, Log = FakeLog.new() { main() }
  expect code == 0
  expect stdout.out.utf8_lossy().trim_end() == """
    GET              /api          timeout: 5s, log: brief  line 1
    GET              /v1           timeout: 5s, log: brief  line 1
    POST             /api          timeout: 5s, log: brief  line 1
    POST             /v1           timeout: 5s, log: brief  line 1
    POST, signed in  /api/uploads  max_body: 1GB            line 3
    POST, signed in  /v1/uploads   max_body: 1GB            line 3
    GET              /beta/api     cache: off               line 7
    GET              /beta/v1      cache: off               line 7
    POST             /beta/api     cache: off               line 7
    POST             /beta/v1      cache: off               line 7
    GET              /api          cache: 1m                line 1
    GET              /v1           cache: 1m                line 1
    POST             /api          cache: 1m                line 1
    POST             /v1           cache: 1m                line 1
    """
}
