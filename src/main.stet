// outbox --listen HOST:PORT [--data DIR] [--quiet-hours 21:00-08:00]
//
// An outbox for appointment notices that are sent as text messages. README.md has the protocol.

import cli
import net
import system
import tasks
import server/listener
import server/saved_state
import ./access
import ./quiet_hours { QuietHours }
import ./state { database }
import ./talk

data Options is cli.Cli {
  listen: net.Address,  // where staff and gateways connect
  data: cli.File?,  // the folder that holds the outbox (data by default)
  quiet_hours: QuietHours = quiet_hours.usual,  // when nothing is released, in Jordan's time
}

fn serve(address: net.Address, tokens: access.Tokens, quiet: QuietHours) {
  has_listened = listener.serve(
    address.host,
    address.port,
    talk.options,
    port => Console.line("listening on {address.line_with_port(port)}"),
    connection => talk.handle_connection(edit connection, tokens, quiet),
    talk.send_goodbye,
  )
  if not has_listened { tasks.quit(1) }
}

fn main() {
  system.private_file_modes()  // so that this machine's other users can't read what it saves
  options = cli.read<Options>("outbox")
  tokens = access.read_tokens()
  folder: Path = options.data?.path() else "data"
  with saved_state.Store = database.open_in(folder) {
    database.upkeep().run(() => serve(options.listen, tokens, options.quiet_hours))
  }
}
