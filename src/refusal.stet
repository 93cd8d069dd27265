// Why a request was refused. The client gets "ERR", the reason's name, and what it's about.
pub data Refusal { reason: Reason, about: Text = "" }

pub type Reason =
  | command      // There's no such command.
  | usage        // The command has the wrong arguments.
  | bad          // An argument is malformed or out of range.
  | unknown      // There's no such person, desk, project, assignment or cursor.
  | exists       // The name is in use.
  | occupied     // Someone else has the desk.
  | booked       // A pending move uses the desk, or the night.
  | unsuitable   // The desk lacks equipment that the person needs.
  | conflict     // Two people are assigned to the same desk.
  | cycle        // A cycle has no usable spare desk.
  | depends      // Other projects have moves that rely on the ones that would be dropped.
  | changed      // Since AMEND, the project has been amended or canceled, or has had a move made.
  | finished     // The project has no pending move.
  | capacity     // The project doesn't say how many moves are possible each night.
  | past         // The date is too early.
  | transaction  // The command needs an open transaction, or needs there to be none.
  | busy         // The server has too much work, or is stopping.
  | full         // A quota is used up.

pub fn Refusal.new(reason: Reason, about: Str = "") -> Refusal { Refusal { reason, about } }

pub fn Refusal.reply(self) -> Text { "ERR {@reason.name} {@about}".trim_end() }
