// What each file in scenes/ gets by `with main`: a simulated machine, and the server's secrets.
import keys { FakeKeys }
import server/scenarios

pub const leader_token: Str = "the leader's token for tests"

// The test database accepts any client, so its password is empty.
pub fn secrets(token: Str) -> FakeKeys {
  FakeKeys.with_keys([("DATABASE_URL", "".bytes), ("LEADER_TOKEN", token.bytes)])
}

with scenarios
with Keys, KeyChecks = secrets(leader_token)
