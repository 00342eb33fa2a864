// Sends a change that the server may want the host to agree to first, as share/warnings.stet says.
import calls { CallError }
import widgets/dialog
import ../../share/warnings { Warning }

pub data Question { title: Text, detail: Text, accept: Text, decline: Text }

// A warning that has no question is shown like any other refusal.
pub fn send(request: fn(Warning?) fails CallError, question_for: fn(Warning) -> Question?) {
  var agreed: Warning? = none
  loop {
    await request(agreed) catch refusal {
      warning = warnings.in_refusal(refusal) else fail refusal
      Question { title, detail, accept, decline } = question_for(warning) else fail refusal
      is_sure = await dialog.confirm(
        title,
        detail: detail,
        accept: accept,
        decline: decline,
        is_destructive: true,
      )
      if not is_sure { return }
      agreed = warning
      continue
    }

    return
  }
}
