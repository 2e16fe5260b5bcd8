// What's in a save. It holds the game's steps and not its state, so whoever wrote the file, it can
// only load as a game that was played by the rules.
import bytes { Bytes }
import crc
import tasks
import xxh
import ./session { Session, Step }

// Raise this when a rule changes, unless older saves are to play on under the new one. The
// fingerprint only shows changes to what has already happened.
const rules_version = 1

data Contents { rules_version: Int, seed: u64, steps: List<Step>, fingerprint: u64 }
Contents is Bytes { is_saved = true }

// These leave room for games of centuries, and stop a made-up file from crashing or hanging this
// one.
pub const max_bytes = 4_000_000
const replay_limits = tasks.Limits { cpu: :total(60s), memory: 1 << 30 }

pub table Flaw | reason: Str {
  damaged      | "it's damaged or cut short"
  unresumable  | "this version can't resume it exactly"
  too_long     | "it's too long a game"
}

pub fn encode(game: Session) -> List<u8> {
  claim if succeeds { result.size <= max_bytes }

  file = seal(bytes.encode(Contents {
    rules_version,
    seed: game.farm.seed,
    steps: game.steps,
    fingerprint: fingerprint(game),
  }))

  if file.size > max_bytes { fail Flaw.too_long }
  file
}

pub fn decode(file: [u8], limits: tasks.Limits = replay_limits) -> Session {
  body = unseal(file) else fail Flaw.damaged
  game = tasks.isolated(limits: limits, () => resume(body)) catch _ { fail Flaw.too_long }
  game else fail Flaw.unresumable
}

fn resume(body: [u8]) -> Session? {
  claim if result is some(game) { not game.is_over() }

  contents = try bytes.try_decode<Contents>(body)
  if contents.rules_version != rules_version { return none }
  game = try Session.replay(contents.seed, contents.steps)
  if fingerprint(game) == contents.fingerprint { game } else { none }
}

fn fingerprint(game: Session) -> u64 {
  xxh.xxh64(bytes.encode(game.diary), seed: xxh.xxh64(game.farm.to_bytes()))
}

// A CRC-32 is sure to show any one changed byte.
fn seal(body: [u8]) -> List<u8> { concat([crc.crc32(0, body).be_bytes(), body]) }

fn unseal(file: [u8]) -> [u8]? {
  checksum = try file.be32(0)
  if file.size > 4 and checksum == crc.crc32(0, file[4..]) { file[4..] } else { none }
}
