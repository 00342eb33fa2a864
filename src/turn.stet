// A guest's place on the sitting list.
import ../share/designs { Design, DesignSize }
import ./night { PersonName }

// The host adds someone who has no account by her name.
pub type Sitter = account(user_id: Text) | by_name(name: PersonName)

pub fn Sitter.has_gone(self, guest_ids: [Text]) -> Bool {
  self is :account(user_id) and not guest_ids.has(user_id)
}

// `number` counts up with each reservation and is never used again, so a higher one is a later one.
pub data Request { number: Int, sitter: Sitter, asked: DesignSize }

// `limit` is the largest size that the host allows her, and `design` is what she's getting.
pub data Turn { request: Request, limit: DesignSize = :grand, design: Design }

// The rank of the design that she'd get if there were time for everything.
pub fn Turn.wanted(self) -> Int {
  claim result <= @request.asked.rank() and result <= @limit.rank()
  claim result == @request.asked.rank() or result == @limit.rank()

  min(@request.asked.rank(), @limit.rank())
}

pub fn Turn.seen_by(self, user_id: Str) -> Turn {
  if @request.sitter == :account(user_id) { return self }
  Turn { ..self, request: Request { ..@request, sitter: :by_name("Another guest") } }
}

pub fn total_minutes(turns: [Turn]) -> Int { turns.sum(turn => turn.design.minutes) }

pub fn requests_of(turns: [Turn]) -> List<Request> { turns.map(turn => turn.request) }

// All of a turn that isn't up to its guest, or to the trimming.
pub data Standing { number: Int, sitter: Sitter, limit: DesignSize }

pub fn standings_of(turns: [Turn]) -> List<Standing> {
  turns.map(turn => Standing {
    number: turn.request.number,
    sitter: turn.request.sitter,
    limit: turn.limit,
  })
}

pub proof fn standings_follow_a_removal(turns: [Turn], goes: pure fn(Int, Sitter) -> Bool) {
  claim standings_of(turns.filter(turn => not goes(turn.request.number, turn.request.sitter)))
    == standings_of(turns).filter(it => not goes(it.number, it.sitter))
}
