// One caller's session, which turns each line into its reply without using the network.
import ./command { Command }
import ./gearbox { Gearbox }
import ./replies

pub type Session { gearbox: Gearbox = Gearbox() }

pub fn Session.new() -> Session { Session {} }

// Returns the lines of the reply. Only the last one begins with `ok` or `error`. A blank line or a
// comment gets no reply.
pub fn Session.answer(edit self, line: Str) -> Text {
  { @perform(command.parse(line) else return "") } catch e { "error {e}\n" }
}

fn Session.perform(edit self, request: Command) -> Text {
  match request {
    :gear_set(plan) => @gearbox.add_gear_set(plan)
    :clutch(plan) => @gearbox.add_clutch(plan)
    :ratio(names) => {
      return replies.ratio(@gearbox.gearing(names.map(name => @gearbox.find_clutch(name))))
    }
    :chart => return replies.chart(@gearbox)
    :help => return replies.help(command.usages())
  }

  replies.ok
}
