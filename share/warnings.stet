// How the host is asked first. A mutation that would change sizes unexpectedly is refused with a
// warning, and goes ahead if it's sent again with that warning as `agreed`. The page's half is
// site/src/asking_first.stet.
import calls { CallError }
import json { Json }
import ./designs { DesignSize }

// A move, or taking back a tick, `resizes` others. `shrinks_to` is about the guest in the chair.
pub type Warning = resizes | shrinks_to(DesignSize)

pub Warning is Json

// Agreeing to one warning allows no other, so she's asked again if the list has changed meanwhile.
pub fn check_agreed(warning: Warning, agreed: Warning?, reason: Str) {
  claim succeeds == (agreed == warning)

  // A refusal can carry only text.
  if agreed != warning { fail calls.invalid(reason).with_code(json.encode(warning)) }
}

// Returns none for any other refusal.
pub fn in_refusal(refusal: CallError) -> Warning? { json.try_decode<Warning>(try refusal.code) }
