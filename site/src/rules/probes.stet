// A probe as it's saved, and the hops that saved probes make.
import json { Json }
import ./fleas { Flea, Roll }
import ./moves { Spot }
import ./secrets { Secret }

// A probe is saved as its roll and not its landing. The flea then hops them all again, so saved
// text can't hold a hop that breaks the rules.
pub data Probe { from: Spot, roll: Roll }
pub Probe is Json

pub fn replay(secret: Secret, probes: [Probe]) -> Flea {
  claim result.secret == secret and result.hops.size == probes.size
  claim every at, probe in probes { result.hops[at].from == probe.from }
  claim replayed(secret, probes) == result

  var flea = Flea(secret)
  for at, probe in probes {
    invariant replayed(secret, probes[..at]) == flea

    flea.probe(probe.from, probe.roll)
  }

  flea
}

// `replay` for proofs, which shows that a hop depends on no later probe. Its two helpers are
// optional only because a proof has to allow for running out of memory.
pub spec fn replayed(secret: Secret, probes: [Probe]) -> Flea? {
  latest = probes.last() else return unprobed(secret)
  probed(try replayed(secret, probes[..probes.size - 1]), latest)
}

fn unprobed(secret: Secret) -> Flea? { Flea(secret) }

fn probed(take flea: Flea, probe: Probe) -> Flea? {
  flea.probe(probe.from, probe.roll)
  flea
}
