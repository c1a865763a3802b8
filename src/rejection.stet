// Why a request was rejected. The client gets "ERR" and the case's name, and nothing has changed.
// README.md explains each to users.
pub type Rejection =
  | unknown             // There's no such command.
  | args                // It has the wrong number of arguments.
  | bad                 // An argument is malformed or out of range.
  | token               // The first line wasn't AUTH with a known token.
  | forbidden           // Only a graphics programmer may ask for that.
  | gap                 // The session's previous step hasn't been reported.
  | conflict            // That step was already reported, with another level.
  | not_entered         // The session hasn't entered that level.
  | ignored_everywhere  // The setting is irrelevant for all shaders, so one can't heed it.
  | current             // The current build can't be forgotten.
  | forgetting          // That build's reports are being removed.
  | no_build            // No build has been declared current.
  | no_screen           // That level has no loading screen.
  | pinned              // A screen can't be removed while it has pins.
  | no_reports          // The current build and its lenders have no session on that hardware class.
  | busy                // The server has too much other work.
  | too_slow            // The answer would take too long to work out.
  | bug                 // The server panicked, and its log says where.
  | full                // A quota, the memory or the disk is used up.
